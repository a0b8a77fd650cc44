fn drawn(time: Str, columns: Int, rows: Int) -> List<Text> {
  var frame = Frame.new((columns, rows))
  draw(edit frame, time, Style {})
  frame.text().lines().map(line => "{line.trim_end()}")
}

test "the digits grow with the frame" {
  expect drawn("1:05", 13, 3) == [
    "▀█  ▄ █▀█ █▀▀",
    " █  ▄ █ █ ▀▀█",
    "▀▀▀   ▀▀▀ ▀▀▀",
  ]
  expect drawn("1:05", 26, 5) == [
    "████        ██████  ██████",
    "  ██    ██  ██  ██  ██",
    "  ██        ██  ██  ██████",
    "  ██    ██  ██  ██      ██",
    "██████      ██████  ██████",
  ]
}

test "each digit has its own shape" {
  expect drawn("0123456789", 39, 3) == [
    "█▀█ ▀█  ▀▀█ ▀▀█ █ █ █▀▀ █▀▀ ▀▀█ █▀█ █▀█",
    "█ █  █  █▀▀ ▀▀█ ▀▀█ ▀▀█ █▀█   █ █▀█ ▀▀█",
    "▀▀▀ ▀▀▀ ▀▀▀ ▀▀▀   ▀ ▀▀▀ ▀▀▀   ▀ ▀▀▀ ▀▀▀",
  ]
}

test "a tiny frame still shows the time" { expect drawn("1:05", 8, 1) == ["  1:05"] }

test "a frame of any size can be drawn on" (columns: u8, rows: u8) {
  _ = drawn("12:34:56", Int(columns), Int(rows))
}
