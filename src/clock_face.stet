// What the class reads from across the room: the exercise, the countdown and where to go next.
import unicode
import extra/term_ui as ui
import extra/tui { Color, Style }
import ./digits
import ./moves { Move, Place }
import ./seconds
import ./session { Session }
import ./workout { Kind }

// The digits turn red for this many seconds at the end of a period.
const warning_seconds = 3

const seconds_per_page = 3

pub table color_of(kind: Kind) -> Color {
  :work => :green
  :rest => :cyan
}

pub fn show(class: Session) {
  entry = class.current else {
    banner("FINISHED", "", "", :magenta)
    return large_time(class.elapsed, :magenta)
  }

  period = class.plan.periods[entry.index]
  color: Color = if class.is_paused { :yellow } else { color_of(period.kind) }
  is_ending = class.countdown() <= warning_seconds and not class.is_paused
  banner(unicode.upper(period.name), period.rounds, hint(class), color)
  ui.with_size((columns, rows) => {
    large_time(class.countdown(), if is_ending { :red } else { color })
    ui.progress_bar(entry.spent, entry.length + entry.bonus, style: Style { color })
    ui.label(coming_up(class), style: Style { color }, align: :center)
    board(moves.list(class).map(describe), columns, rows, class.elapsed)
  })
}

fn banner(title: Str, above: Str, below: Str, color: Color) {
  ui.column(style: Style { color: :black, background: color }, () => {
    for line in [above, title, below] { ui.label(line, align: :center) }
  })
}

fn large_time(count: Int, color: Color) {
  ui.with_size(
    (_, rows) => ui.column(height: :fill, padding: (0, if rows >= 7 { 1 } else { 0 }), () => {
      ui.canvas((edit frame) => digits.draw(edit frame, seconds.format(count), Style { color }))
    })
  )
}

fn hint(class: Session) -> Text {
  if class.is_paused { return "PAUSED" }
  if class.ends_on_key() { return "Press Enter when it's done" }
  if class.current is some(entry) and entry.bonus > 0 {
    return "includes {seconds.format(entry.bonus)} for finishing early"
  }

  ""
}

fn coming_up(class: Session) -> Text {
  period = class.first_ahead(_ => true) else return "Last one!"
  "Next: {period.name}, {period.timing()}"
}

// Where each group should stand before the start, if the first work is in a circuit.
pub fn first_stations(class: Session) -> List<Text> {
  moves.list(class).map(move => "{move.group}: {place_name(move.to else move.from)}")
}

// Puts as many groups side by side as there's room for, which leaves more rows for the digits. A
// move that's wider than the screen is wrapped, since its end says where to go. If the groups still
// don't fit, they're shown a page at a time, which turns as `second` goes up.
pub fn board(cells: [Text], columns: Size, rows: Size, second: Int) {
  max_rows = max(rows * 2 / 5, 1)
  widest = cells.map(cell => unicode.display_width(cell)).max() else return
  width = min(widest + 3, max(columns, 1))
  tallest = cells.map(cell => tui.wrap([tui.Run { text: cell }], width).size).max() else return
  row_height = min(tallest, max_rows)
  row_count = cells.size.ceil_div(max(columns / width, 1))
  per_row = cells.size.ceil_div(row_count)
  rows_per_page = min(row_count, max_rows / row_height)
  pages = cells.chunks(per_row * rows_per_page).list()
  height = rows_per_page * row_height
  margin = max(columns - per_row * width, 0) / 2
  ui.column(height: :fixed(height), padding: (margin, 0), style: Style { bold: true }, () => {
    for row in pages[second / seconds_per_page % pages.size].chunks(per_row) {
      ui.row(height: :fixed(row_height), () => {
        for cell in row { ui.text(cell, width: :fixed(width)) }
      })
    }
  })
}

fn describe(move: Move) -> Text {
  onward = if move.to is some(to) { "→ {place_name(to)}" } else { "(stay)" }
  "{move.group}: {place_name(move.from)} {onward}"
}

fn place_name(place: Place) -> Text {
  match place {
    :station(name) => name
    :waiting => "wait"
    :together => "together"
  }
}
