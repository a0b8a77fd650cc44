// Chooses among ways to say one thing, by the room that there is.
import unicode

// The wordings go from the fullest to the briefest. The last is used even if it's too wide.
pub fn first_that_fits(wordings: [Text], columns: Int) -> Text {
  require not wordings.is_empty()

  last = wordings.size - 1
  wordings[..last].first_where(text => unicode.display_width(text) <= columns) else wordings[last]
}

test first_that_fits {
  ["Row 壺鈴", "Row"], 8 => "Row 壺鈴"
  ["Row 壺鈴", "Row"], 7 => "Row"
  ["Row 壺鈴", "Row"], 2 => "Row"
}
