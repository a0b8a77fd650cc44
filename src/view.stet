// What the screen shows, and what each key does.
import extra/term_ui as ui
import extra/tui { Style }
import ./seconds
import ./workout { Workout }

pub fn show(written: Workout) {
  ui.label(written.title, style: Style { bold: true })
  ui.scroll_list("periods", written.activities.size, index => {
    activity = written.activities[index]
    ui.label("{seconds.format(activity.length)}  {activity.name}")
  })

  if ui.is_pressed(:char('q'), help: "quit") { ui.quit() }
  ui.key_help()
}
