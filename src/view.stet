// What the screen shows, and what each key does.
import extra/term_ui as ui
import extra/tui { Style }
import ./plan { Plan }
import ./seconds

pub fn show(planned: Plan) {
  ui.label(planned.title, style: Style { bold: true })
  ui.scroll_list("periods", planned.periods.size, index => {
    period = planned.periods[index]
    ui.label("{seconds.format(period.length)}  {period.name}  {period.rounds}")
  })

  if ui.is_pressed(:char('q'), help: "quit") { ui.quit() }
  ui.key_help()
}
