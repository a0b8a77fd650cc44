// The text that's saved after a class, which says what was actually done.
import unicode
import ./app { App }
import ./entry { Entry }
import ./plan { Period, Plan }
import ./seconds
import ./session { Session }
import ./totals

const headings: List<Text> = ["At", "Period", "Planned", "Done", "Paused", "Rounds", "Notes"]
const alignments: List<unicode.Align> = [:right, :left, :right, :right, :right]

pub fn text(state: App) -> Text {
  proved require state.start is not none

  class = state.session
  var lines: List<Text> = [
    class.plan.title,
    state.local_zone.format("Started %Y-%m-%d %H:%M:%S %Z", state.started_at()),
  ]
  if state.finish_by is some(finish) {
    lines.push(state.local_zone.format("Finishing time %H:%M", finish))
  }

  lines.push(
    if class.is_over() {
      "Finished"
    } else {
      "Stopped with {seconds.format(class.time_left())} to go"
    }
  )
  lines.push(totals.summary(class))
  "{lines.join("\n")}\n\n{unicode.format_table(rows(class), alignments)}"
}

// Positions among the headings.
const name_column = 1
const done_column = 3
const notes_column = 6

// There's a row for each period that the class has reached, whether it was run or dropped.
fn rows(class: Session) -> List<List<Text>> {
  claim result.size == class.next + 1 and every row in result { row.size == headings.size }
  claim every index in 0..class.next {
    result[index + 1][name_column] == class.plan.periods[index].name
      and if class.dropped.covers[index] {
        result[index + 1][done_column] == "-"
          and result[index + 1][notes_column]
            == if class.is_barred(index) { "dropped by coach" } else { "dropped" }
      }
  }

  // A period that was run has the seconds that were really spent on it, and its own notes.
  claim every entry in class.entries() {
    result[entry.index + 1][done_column] == seconds.format(entry.spent)
      and result[entry.index + 1][notes_column] == notes_on(class.plan, entry)
  }

  var entries = Map.of(class.done, entry => (entry.index, entry))
  if class.current is some(entry) { entries[entry.index] = entry }

  is_barred = class.barred_periods()
  var all: List<List<Text>> = [headings], offset = 0
  for index, period in class.plan.periods[..class.next] {
    invariant all.size == index + 1 and every row in all { row.size == headings.size }
    invariant every at in 0..index {
      if entries.get(at) is some(run) {
        all[at + 1][done_column] == seconds.format(run.spent)
          and all[at + 1][notes_column] == notes_on(class.plan, run)
      }
    }

    entry = entries.get(index) else {
      reason = if is_barred[index] { "dropped by coach" } else { "dropped" }
      all.push(["", period.name, period.timing(), "-", "", period.rounds, reason])
      continue
    }

    all.push([
      seconds.format(offset),
      period.name,
      period.timing(),
      seconds.format(entry.spent),
      if entry.paused > 0 { seconds.format(entry.paused) } else { "" },
      period.rounds,
      notes_on(class.plan, entry),
    ])
    offset += entry.spent + entry.paused
  }

  all
}

// Who was where or what a rest gained, and then what the coach did to the period.
fn notes_on(planned: Plan, entry: Entry) -> Text {
  // The notes on work begin with its stations, and say more only if the coach changed it.
  spec stations = who_was_where(planned, planned.periods[entry.index]).join(", ")
  claim if entry.kind is :work {
    result.starts_with(stations)
      and (result == stations) == (entry.adjustment == 0 and entry.cut == 0)
  }

  var notes = ""
  match entry.kind {
    :work => notes = who_was_where(planned, planned.periods[entry.index]).join(", ")
    :rest => append_amount(edit notes, "gained", entry.bonus)
  }

  verb = if entry.adjustment < 0 { "shortened" } else { "added" }
  append_amount(edit notes, verb, entry.adjustment.abs())
  append_amount(edit notes, "cut", entry.cut)
  notes
}

// An amount of no seconds is left out.
fn append_amount(edit notes: Text, verb: Str, count: Size) {
  claim notes.starts_with(old notes) and (notes == old notes) == (count == 0)

  if count == 0 { return }
  if not notes.is_empty() { notes += "; " }
  notes += "{verb} {seconds.format(count)}"
}

fn who_was_where(planned: Plan, period: Period) -> List<Text> {
  claim result.size == if period.turn is none { 0 } else { planned.groups.size }
  claim if period.turn is some(turn) {
    every group, name in planned.groups {
      result[group] == "{name}: {planned.station(group, turn) else "waited"}"
    }
  }

  // No two groups have the same words after their names, unless both waited.
  claim every j in 0..result.size {
    every i in 0..j {
      result[i][planned.groups[i].size..] != result[j][planned.groups[j].size..]
        or result[i] == "{planned.groups[i]}: waited"
    }
  }

  turn = period.turn else return []
  var parts = List<Text>()
  for index, group in planned.groups {
    parts.push("{group}: {planned.station(index, turn) else "waited"}")
  }

  parts
}
