// How the line about the finishing time is worded, at each width.
import extra/tui { Color }
import ../seconds
import ./gym { SupportedColumns, SupportedRows, open }

test "a narrow screen says how late the class will end, or how much there is to spare" {
  (text, time, amount, word) = each(
    ("work 30m Run", 5m, "25:00", "late"),
    ("work 30m Run", 50m, "20:00", "spare"),
    ("work 12h Walk", 5m, "11:55:00", "late"),
  )
  var gym = open(text)
  gym.terminal.resize((each(40, 58, 62), each(24, 6)))
  gym.finish_in(time)
  gym.press(each("", " "))
  expect gym.finish_line().has(amount) and gym.finish_line().has(word)
}

test "the line has the fullest wording that fits, and is red if the class will be late" {
  (text, columns, time, line, color) = each(
    ("work 30m Run", 58, 5m, "Finish by 19:00 · 0 dropped · will end 25:00 late", Color.red),
    ("work 30m Run", 58, 50m, "Finish by 19:00 · 0 dropped · 20:00 to spare", Color.yellow),
    ("work 30m Run", 40, 5m, "Finish by 19:00 · will end 25:00 late", Color.red),
    ("work 12h Walk", 40, 5m, "By 19:00 · will end 11:55:00 late", Color.red),
  )
  var gym = open(text)
  gym.terminal.resize((columns, 24))
  gym.finish_in(time)
  gym.press(each("", " "))
  expect gym.finish_line().join(" ") == line and gym.color_of("19:00") == color
}

type Hours = Int where 0 <= it <= 12
type MinutesAllowed = Int where 1 <= it <= 720
type RoundCount = Int where 1 <= it <= 150

test "from 40 columns up, the finishing time's line is never cut, and only its count gives way" (
  columns: SupportedColumns,
  rows: SupportedRows,
  hours: Hours,
  count: RoundCount,
  minutes: MinutesAllowed,
  has_started: Bool,
) {
  var gym = open("work {hours}h1s Run\nrounds {count} (optional)\n work 4m Row")
  gym.terminal.resize((each(columns, 40, 80), rows))
  gym.finish_in(1m * minutes)
  if has_started { gym.press(" ") }

  kept = (minutes * 60 - hours * 3600 - 1).floor_div(240).clamp(0, count)
  spare = minutes * 60 - hours * 3600 - 1 - kept * 240
  outlook = if spare < 0 {
    "will end {seconds.format(-spare)} late"
  } else {
    "{seconds.format(spare)} to spare"
  }

  line = gym.finish_line().join(" ")
  expect line.ends_with(" · {outlook}") and not line.contains("…")

  dropped = (count - kept).with_noun("optional round", "optional rounds")
  in_full = "Finish by 19:00 · {dropped} dropped · {outlook}"
  if in_full.char_count() <= gym.frame().columns - 2 { expect line == in_full }
}

test "a class with nothing left to run still shows its finishing time" (columns: SupportedColumns) {
  var gym = open("rounds 100 (optional)\n work 5m")
  gym.terminal.resize((columns, 6))
  gym.finish_in(1m)
  expect gym.finish_line().join(" ").ends_with(" · nothing is left to run")
}
