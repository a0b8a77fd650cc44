// A line for each group, such as its move.
//
// As many go side by side as there's room for, which leaves more rows for the digits. One that's
// wider than the screen is wrapped, since its end says where to go. If the groups still don't fit,
// they're shown a page at a time.
import unicode
import extra/term_ui as ui
import extra/tui { Style }

const seconds_per_page = 3

pub type Board {
  cells: List<Text>,
  cell_width: Size,
  per_row: Size,
  margin: Size,
  // The rows of the screen that it needs for one row of cells, and the most that it would use.
  pub readonly row_height: Size,
  pub readonly height: Size,
}

// Returns none if there are no cells.
pub fn arrange(take cells: List<Text>, columns: Size, max_rows: Size) -> Board? {
  require max_rows > 0

  widest = try cells.map(cell => unicode.display_width(cell)).max()
  cell_width = min(widest + 3, max(columns, 1))
  tallest = try cells.map(cell => tui.wrap([tui.Run { text: cell }], cell_width).size).max()
  row_height = min(tallest, max_rows)
  row_count = cells.size.ceil_div(max(columns / cell_width, 1))
  per_row = cells.size.ceil_div(row_count)
  Board {
    cells,
    cell_width,
    per_row,
    margin: max(columns - per_row * cell_width, 0) / 2,
    row_height,
    height: min(row_count, max_rows / row_height) * row_height,
  }
}

// Draws the whole rows of cells that fit in `rows`. The pages turn as `second` goes up.
pub fn Board.show(self, rows: Size, second: Int) {
  rows_per_page = rows / @row_height
  if rows_per_page == 0 { return }
  pages = @cells.chunks(@per_row * rows_per_page).list()
  height = rows_per_page * @row_height
  ui.column(height: :fixed(height), padding: (@margin, 0), style: Style { bold: true }, () => {
    for row in pages[second / seconds_per_page % pages.size].chunks(@per_row) {
      ui.row(height: :fixed(@row_height), () => {
        for cell in row { ui.text(cell, width: :fixed(@cell_width)) }
      })
    }
  })
}
