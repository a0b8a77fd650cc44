// Draws a time in digits that are as large as there's room for.
import extra/tui { Frame, Style }

const glyph_rows = 5

// The rows of the screen that the smallest digits take.
pub const min_rows = glyph_rows.ceil_div(2)

table glyph(char: Char) -> [Str; glyph_rows] {
  '0'  => ["###", "# #", "# #", "# #", "###"]
  '1'  => ["## ", " # ", " # ", " # ", "###"]
  '2'  => ["###", "  #", "###", "#  ", "###"]
  '3'  => ["###", "  #", "###", "  #", "###"]
  '4'  => ["# #", "# #", "###", "  #", "  #"]
  '5'  => ["###", "#  ", "###", "  #", "###"]
  '6'  => ["###", "#  ", "###", "# #", "###"]
  '7'  => ["###", "  #", "  #", "  #", "  #"]
  '8'  => ["###", "# #", "###", "# #", "###"]
  '9'  => ["###", "# #", "###", "  #", "###"]
  ':'  => [" ", "#", " ", "#", " "]
  else => panic("a time has only digits and colons")
}

// A cell is about twice as tall as it's wide, so its halves are the squares that digits are made
// of.
table cell(has_top: Bool, has_bottom: Bool) -> Str {
  true  | true  => "█"
  true  | false => "▀"
  false | true  => "▄"
  false | false => " "
}

// Centers the time in the frame. It's plain text if even the smallest digits don't fit.
pub fn draw(edit frame: Frame, time: Str, style: Style) {
  require not time.is_empty()

  dots = List.filled_by(glyph_rows, row => time.char_list().map(char => glyph(char)[row]).join(" "))
  widest = frame.columns / dots[0].size
  tallest = frame.rows * 2 / glyph_rows
  if widest == 0 or tallest == 0 {
    return frame.put((frame.columns - time.size) / 2, frame.rows / 2, time, style)
  }

  // A dot may be stretched by half to fill the room.
  dot_width = min(widest, (tallest * 3).ceil_div(2))
  dot_height = min(tallest, (widest * 3).ceil_div(2))
  rows = (glyph_rows * dot_height).ceil_div(2)
  left = (frame.columns - dots[0].size * dot_width) / 2
  top = (frame.rows - rows) / 2
  for row in 0..rows {
    var line = ""
    for column in 0..dots[0].size {
      has_top = is_lit(dots, column, row * 2 / dot_height)
      has_bottom = is_lit(dots, column, (row * 2 + 1) / dot_height)
      line.add(cell(has_top, has_bottom).repeat(dot_width))
    }

    frame.put(left, top + row, line, style)
  }
}

fn is_lit(dots: [Text], column: Int, row: Int) -> Bool {
  row < dots.size and dots[row][column] == '#'
}
