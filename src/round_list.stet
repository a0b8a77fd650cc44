// The list of the optional rounds that are still ahead, from which the coach chooses.
import extra/term_ui as ui
import extra/tui { Style }
import ./app { App }
import ./plan { Plan, Span }
import ./seconds
import ./session { Session }
import ./wording

// However short the screen is, the list may ask for this many rows.
const min_limit = 3

// The list may have a quarter of the screen. If it's empty, it needs a row to say so.
pub fn rows_wanted(class: Session, height: Size) -> Size {
  count = class.plan.optional_rounds.size - class.first_round_ahead()
  min(max(count, 1), max(height / 4, min_limit))
}

pub fn title() { ui.label("Optional rounds", style: Style { bold: true }) }

// The list scrolls so that the pick is as near to the middle as it can be.
pub fn show(state: App, columns: Size, rows: Size) {
  class = state.session
  rounds = class.plan.optional_rounds
  first = class.first_round_ahead()
  picked = state.picked()
  top = max(min((picked else first) - rows / 2, rounds.size - rows), first)
  if first == rounds.size { ui.label("No optional rounds are ahead") }
  for index in top..min(top + rows, rounds.size) {
    show_round(class, rounds[index], picked == index, columns)
  }
}

fn show_round(class: Session, round: Span, is_picked: Bool, columns: Size) {
  is_kept = class.will_run(round)
  pointer = if is_picked { ">" } else { " " }
  fate = if is_kept { "kept" } else { "dropped" }
  status: Text = if class.marks.get(round) is some(mark) { "{mark.title} {fate}" } else { fate }
  room = columns - "{pointer}  {status}".size
  ui.row(gap: 1, style: Style { reverse: is_picked, dim: not is_kept }, () => {
    ui.label(pointer, width: :fixed(pointer.size))
    ui.label(describe(class.plan, round, room), width: :fill)
    ui.label(status, width: :fixed(status.size))
  })
}

// Says as much as fits in `room` columns. The name is the last to go.
fn describe(planned: Plan, round: Span, room: Int) -> Text {
  name = planned.periods[round.start].name
  label = planned.label(round)
  length = seconds.format(planned.length(round))
  wordings: List<Text> = [
    "{planned.full_label(round)}  {name}  {length}",
    "{label} {name} {length}",
    "{label} {name}",
    name,
  ]
  wording.first_that_fits(wordings, room)
}
