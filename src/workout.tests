fn mistake_in(text: Str) -> (Int, Problem)? {
  _ = parse(text) catch Mistake(mistake) { return (mistake.line_number, mistake.problem) }
  none
}

test "a title, work and rest are read" {
  workout = parse("title Leg day\nwork 1m30s Air squats\nrest 20s")
  expect workout.title == "Leg day"
  expect workout.activities == [
    Activity { kind: :work, name: "Air squats", length: 90 },
    Activity { kind: :rest, name: "Rest", length: 20 },
  ]
}

test "comments, blank lines, spacing and a Windows editor's marks make no difference" {
  expect parse("\u{feff}# Easy\r\n\r\nwork \t 5s  Rower  #2 \r\n") == parse("work 5s Rower #2")
}

test "a mistake is reported with its line" {
  expect mistake_in("work 5s\n\njog 5s") == (3, :unknown_word)
  expect mistake_in(each("work", "work Squats", "rest 0s", "work 25h")) == (1, :bad_length)
  expect mistake_in("work 5s\ntitle Late") == (2, :late_heading)
  expect mistake_in("work 5s \x1b[2J") == (1, :unprintable)
}

test "any text is read or refused" (text: Text) { _ = mistake_in(text) }
