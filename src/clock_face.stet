// What the class reads from across the room: the exercise, the countdown and where to go next.
import unicode
import extra/term_ui as ui
import extra/tui { Color, Style }
import ./board
import ./digits
import ./moves { Move, Place }
import ./seconds
import ./session { Session }
import ./workout { Kind }

// The digits turn red for this many seconds at the end of a period.
const warning_seconds = 3

pub table color_of(kind: Kind) -> Color {
  :work => :green
  :rest => :cyan
}

pub fn show(class: Session) {
  entry = class.current else {
    banner("FINISHED", "", "", :magenta)
    return large_time(class.elapsed, :magenta)
  }

  period = class.plan.periods[entry.index]
  color: Color = if class.is_paused { :yellow } else { color_of(period.kind) }
  is_ending = class.countdown() <= warning_seconds and not class.is_paused
  banner(unicode.upper(period.name), period.rounds, hint(class), color)
  ui.with_size((columns, rows) => {
    large_time(class.countdown(), if is_ending { :red } else { color })
    ui.progress_bar(entry.spent, entry.length + entry.bonus, style: Style { color })
    ui.label(coming_up(class), style: Style { color }, align: :center)
    if board.arrange(moves.list(class).map(describe), columns, max(rows * 2 / 5, 1))
        is some(groups) {
      groups.show(groups.height, class.elapsed)
    }
  })
}

fn banner(title: Str, above: Str, below: Str, color: Color) {
  ui.column(style: Style { color: :black, background: color }, () => {
    for line in [above, title, below] { ui.label(line, align: :center) }
  })
}

fn large_time(count: Int, color: Color) {
  ui.with_size(
    (_, rows) => ui.column(height: :fill, padding: (0, if rows >= 7 { 1 } else { 0 }), () => {
      ui.canvas((edit frame) => digits.draw(edit frame, seconds.format(count), Style { color }))
    })
  )
}

fn hint(class: Session) -> Text {
  if class.is_paused { return "PAUSED" }
  if class.ends_on_key() { return "Press Enter when it's done" }
  if class.current is some(entry) and entry.bonus > 0 {
    return "includes {seconds.format(entry.bonus)} for finishing early"
  }

  ""
}

fn coming_up(class: Session) -> Text {
  period = class.first_ahead(_ => true) else return "Last one!"
  "Next: {period.name}, {period.timing()}"
}

// Where each group should stand before the start, if the first work is in a circuit.
pub fn first_stations(class: Session) -> List<Text> {
  moves.list(class).map(move => "{move.group}: {place_name(move.to else move.from)}")
}

fn describe(move: Move) -> Text {
  onward = if move.to is some(to) { "→ {place_name(to)}" } else { "(stay)" }
  "{move.group}: {place_name(move.from)} {onward}"
}

fn place_name(place: Place) -> Text {
  match place {
    :station(name) => name
    :waiting => "wait"
    :together => "together"
  }
}
