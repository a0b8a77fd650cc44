// The questions that take the place of the help. Each draws itself and takes its own answer.
import extra/term_ui as ui
import extra/tui { Style }
import ./app { App, Now }
import ./wording

// An answer that was refused needs rows for the reason.
pub fn rows_wanted(state: App, columns: Size) -> Size {
  match state.prompt() {
    :closed => 0
    :finish if state.typing_problem is some(problem) =>
      1 + tui.wrap([tui.Run { text: problem.message }], columns).size
    :quit | :finish => 1
  }
}

pub fn show_quit(edit state: App) {
  ui.label("End the class now? (y/n)", style: Style { color: :yellow, bold: true })
  if ui.is_pressed(:char('y')) { ui.quit() }
  if ui.is_pressed(:char('n')) or ui.is_pressed(:escape) { state.close_prompt() }
}

// This isn't a dialog, which would cover the digits while the class is reading them.
pub fn show_finish(edit state: App, now: Now, columns: Size) {
  if state.typing_problem is some(problem) { ui.text(problem.message, style: ui.theme().error) }
  ui.row(gap: 1, () => {
    ui.label(finish_question(columns), style: Style { color: :yellow, bold: true })
    if ui.text_input("finish", edit state.typed_time) { state.enter_finish(now) }
  })

  ui.autofocus("finish")
  if ui.is_pressed(:escape) { state.close_prompt() }
}

const finish_questions: List<Text> = [
  "Finish by (HH:MM, or blank for no limit):",
  "Finish by (HH:MM, or blank):",
]

// The question has to leave room for a gap, a time and the cursor.
fn finish_question(columns: Size) -> Text {
  wording.first_that_fits(finish_questions, columns - " 18:45 ".size)
}
