// The text that's saved after a class, which says what was actually done.
import unicode
import ./app { App }
import ./plan { Period, Plan }
import ./seconds
import ./session { Entry, Session }

const headings: List<Text> = ["At", "Period", "Planned", "Done", "Paused", "Rounds", "Notes"]
const alignments: List<unicode.Align> = [:right, :left, :right, :right, :right]

pub fn text(state: App, start: Moment) -> Text {
  class = state.session
  var lines: List<Text> = [
    class.plan.title,
    state.local_zone.format("Started %Y-%m-%d %H:%M:%S %Z", start),
  ]
  if state.finish_by is some(finish) {
    lines.push(state.local_zone.format("Finishing time %H:%M", finish))
  }

  lines.push(
    if class.is_over() {
      "Finished"
    } else {
      "Stopped with {seconds.format(class.time_left())} to go"
    }
  )
  lines.push(class.summary())
  "{lines.join("\n")}\n\n{unicode.format_table(rows(class), alignments)}"
}

// There's a row for each period that the class has reached, whether it was run or dropped.
fn rows(class: Session) -> List<List<Text>> {
  var entries = Map.of(class.done, entry => (entry.index, entry))
  if class.current is some(entry) { entries[entry.index] = entry }

  var all: List<List<Text>> = [headings], offset = 0
  for index, period in class.plan.periods[..class.next] {
    entry = entries.get(index) else {
      all.push(["", period.name, period.timing(), "-", "", period.rounds, "dropped"])
      continue
    }

    all.push([
      seconds.format(offset),
      period.name,
      period.timing(),
      seconds.format(entry.spent),
      if entry.paused > 0 { seconds.format(entry.paused) } else { "" },
      period.rounds,
      note(class.plan, period, entry),
    ])
    offset += entry.spent + entry.paused
  }

  all
}

fn note(planned: Plan, period: Period, entry: Entry) -> Text {
  match period.kind {
    :work => who_was_where(planned, period)
    :rest if entry.bonus > 0 => "gained {seconds.format(entry.bonus)}"
    :rest => ""
  }
}

fn who_was_where(planned: Plan, period: Period) -> Text {
  turn = period.turn else return ""
  var parts = List<Text>()
  for index, group in planned.groups {
    parts.push("{group}: {planned.station(index, turn) else "waited"}")
  }

  parts.join(", ")
}
