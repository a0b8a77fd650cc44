// What the class reads from across the room: the exercise, the countdown and where to go next.
import unicode
import extra/term_ui as ui
import extra/tui { Color, Style }
import ./digits
import ./entry { warning_seconds }
import ./layout { Heights }
import ./moves { Move, Place }
import ./seconds
import ./session { Session }
import ./workout { Kind }

pub table color_of(kind: Kind) -> Color {
  :work => :green
  :rest => :cyan
}

pub fn rows_wanted(class: Session) -> Heights {
  entry = class.current else return Heights { exercise: 1, main: 1, blank_above: 1, blank_below: 1 }
  rounds = if class.plan.periods[entry.index].rounds.is_empty() { 0 } else { 1 }
  below = if hint(class).is_empty() { 0 } else { 1 }
  Heights {
    exercise: 1,
    main: 1,
    paused: if class.is_paused { below } else { 0 },
    hint: if class.is_paused { 0 } else { below },
    next: 1,
    rounds,
    progress: 1,
    large_digits: digits.min_rows - 1,
    blank_above: 1 - rounds,
    blank_below: 1 - below,
  }
}

pub fn show(class: Session, rows: Heights) {
  entry = class.current else {
    banner("FINISHED", "", "", :magenta, rows)
    return large_time(class.elapsed, :magenta)
  }

  period = class.plan.periods[entry.index]
  color: Color = if class.is_paused { :yellow } else { color_of(period.kind) }
  is_ending = class.countdown() <= warning_seconds and not class.is_paused
  banner(unicode.upper(period.name), period.rounds, hint(class), color, rows)
  large_time(class.countdown(), if is_ending { :red } else { color })
  if rows.progress > 0 {
    ui.progress_bar(entry.spent, entry.full_length(), style: Style { color })
  }

  if rows.next > 0 {
    ui.label(coming_up(class), style: Style { color }, align: :center)
  }
}

fn banner(title: Str, above: Str, below: Str, color: Color, rows: Heights) {
  ui.column(style: Style { color: :black, background: color }, () => {
    if rows.rounds + rows.blank_above > 0 { ui.label(above, align: :center) }
    ui.label(title, align: :center)
    if rows.paused + rows.hint + rows.blank_below > 0 { ui.label(below, align: :center) }
  })
}

fn large_time(count: Int, color: Color) {
  ui.with_size(
    (_, rows) => ui.column(height: :fill, padding: (0, if rows >= 7 { 1 } else { 0 }), () => {
      ui.canvas((edit frame) => digits.draw(edit frame, seconds.format(count), Style { color }))
    })
  )
}

fn hint(class: Session) -> Text {
  if class.is_paused { return "PAUSED" }
  if class.ends_on_key() { return "Press Enter when it's done" }
  entry = class.current else return ""
  kept_bonus = min(entry.bonus, entry.bonus + entry.adjustment)
  if kept_bonus > 0 { "includes {seconds.format(kept_bonus)} for finishing early" } else { "" }
}

fn coming_up(class: Session) -> Text {
  period = class.first_ahead(_ => true) else return "Last one!"
  "Next: {period.name}, {period.timing()}"
}

// What each group is told. Before the start, that's just where to stand for the first work.
pub fn directions(class: Session) -> List<Text> {
  if class.is_over() { return [] }
  if class.has_started() { return moves.list(class).map(describe) }
  moves.list(class).map(move => "{move.group}: {place_name(move.to else move.from)}")
}

fn describe(move: Move) -> Text {
  onward = if move.to is some(to) { "→ {place_name(to)}" } else { "(stay)" }
  "{move.group}: {place_name(move.from)} {onward}"
}

fn place_name(place: Place) -> Text {
  match place {
    :station(name) => name
    :waiting => "wait"
    :together => "together"
  }
}
