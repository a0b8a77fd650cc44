// The line with the finishing time, if there is one, what's dropped and how the class will end.
import extra/term_ui as ui
import extra/tui { Style }
import ./app { App }
import ./seconds
import ./wording

pub fn rows_wanted(state: App) -> Size {
  has_news = state.finish_by is not none or not state.session.dropped.rounds.is_empty()
  if has_news and not state.session.is_over() { 1 } else { 0 }
}

pub fn show(state: App, columns: Size) {
  (outlook, is_trouble) = outlook_of(state)
  line = wording.first_that_fits(wordings(state, outlook), columns)
  ui.label(line, style: Style { color: if is_trouble { :red } else { :yellow } }, align: :center)
}

// The end of the line, and whether the coach needs to act on it.
fn outlook_of(state: App) -> (Text, Bool) {
  match state.time_to_spare() {
    _ if state.session.time_left() == 0 => (" · nothing is left to run", true)
    some(spare) if spare < 0 => (" · will end {seconds.format(-spare)} late", true)
    some(spare) => (" · {seconds.format(spare)} to spare", false)
    none => ("", false)
  }
}

// As the room gets less, the count is shortened and then left out.
fn wordings(state: App, outlook: Str) -> List<Text> {
  count = state.session.dropped.count
  in_full = "{count.with_noun("optional round", "optional rounds")} dropped{outlook}"
  in_brief = "{count} dropped{outlook}"
  finish = state.finish_by else return [in_full, in_brief]
  time = state.local_zone.format("%H:%M", finish)
  [
    "Finish by {time} · {in_full}",
    "Finish by {time} · {in_brief}",
    "Finish by {time}{outlook}",
    "By {time}{outlook}",
  ]
}
