// These tests run the view with no terminal.
import ./screen_tests/gym { Gym, SupportedColumns, SupportedRows, down, escape, open, started, up }
import ./screen_tests/workouts { five_rounds, nested_bike, opening_circuit, optional_row }

test "each group is told where it is and where it goes next" {
  var gym = started("""
    groups Red, Blue, Gold
    work 10s Jog
    circuit Rower, Bike
      work 10s
      rest 5s
    work 10s Stretch
    """)
  expect gym.shows("Red: together → Rower Blue: together → Bike Gold: together → wait")
  gym.wait(each(10s, 20s))
  expect gym.shows("Red: Rower → Bike Blue: Bike → wait Gold: wait → Rower")
  gym.wait(30s)
  expect gym.shows("Red: wait → together Blue: Rower → together Gold: Bike → together")
  gym.wait(15s)
  expect not gym.shows("Red")
}

test "nobody is sent on during a rest between two sets at one station" {
  var gym = started("circuit Rower, Bike\n rounds 2\n  work 10s\n  rest 10s")
  gym.wait(10s)
  expect gym.shows("Everyone: Rower (stay)")
  gym.wait(20s)
  expect gym.shows("Everyone: Rower → Bike")
}

test "a rest at the start of a turn points to that turn's station" {
  var gym = started("circuit Rower, Bike, Mat\n rest 10s\n work 10s")
  gym.wait(20s)
  expect gym.shows("Everyone: Rower → Bike")
}

test "nobody is pointed to a round that's dropped" {
  var gym = started(
    "work 10s\nrounds 1 (optional)\n circuit Rower\n  work 5m\ncircuit Mat\n work 10s Plank"
  )
  gym.press("f18:01\r")
  expect gym.shows("Next: Plank") and gym.shows("together → Mat")
}

test "groups see their first stations before the start" {
  warm_up = each("", "rest 10s\n")
  var gym = open("groups Red, Blue, Green\n{warm_up}{opening_circuit}")
  expect gym.shows("Red: Row Blue: Ski Green: wait") and gym.shows("0:10 Stations Turn 3/3")
  gym.press(" ")
  if not warm_up.is_empty() { gym.wait(10s) }
  expect gym.shows("Red: Row → Ski Blue: Ski → wait Green: wait → Row")
}

test "the first stations come and go with the finishing time" {
  var gym = open("groups Red, Blue, Green\nrounds 1 (optional)\n work 10m Jog\n{opening_circuit}")
  expect not gym.shows("Red")
  gym.press("f18:05\r")
  expect gym.shows("Jog (dropped)") and gym.shows("Red: Row Blue: Ski Green: wait")
  gym.press("f\r")
  expect not gym.shows("Red")
}

type Opening = rest | jog | optional_jog | circuit | optional_circuit | optional_sets

table lines_of(opening: Opening) -> Str {
  :rest             => "rest 20s"
  :jog              => "work 20s Jog"
  :optional_jog     => "rounds 1 (optional)\n work 4m Jog"
  :circuit          => "circuit Row, Ski\n rest 5s\n work 20s"
  :optional_circuit => "rounds 1 (optional)\n circuit Bike, Mat, Rope\n  work 1m"
  :optional_sets    => "circuit Bar, Box\n rounds 1 (optional)\n  work 1m"
}

type Minutes = Int where 1 <= it <= 9

test "a group first works where it was shown before the start" (
  openings: List<Opening>,
  count: GroupCount,
  minutes: Minutes?,
) {
  groups = List.filled_by(count, index => "Team{index}")
  lines = openings.first_items(4).map(opening => "{lines_of(opening)}\n").join("")
  var gym = open("groups {groups.join(",")}\n{lines}{opening_circuit}")
  if minutes is some(minute) { gym.press("f18:0{minute}\r") }
  shown = gym.places(groups)
  gym.press(" ")
  while gym.state.session.current?.kind == :rest { gym.wait(5s) }
  if gym.shows("JOG") {
    expect shown.is_empty()
  } else {
    expect shown.size == count and shown == gym.places(groups)
  }
}

test "too many groups for the screen take turns on it before the start too" {
  names = List.filled_by(40, index => "Team {index + 1}").join(", ")
  var gym = open("groups {names}\n{opening_circuit}")
  expect gym.shows("Team 1: Row") and not gym.shows("Team 40")
  gym.wait(3s)
  expect gym.shows("Team 40: wait") and gym.shows("0:10 Stations Turn 1/40")
}

test "the arrows scroll the plan above the stations, even after a question" {
  var gym = open("circuit Row\n rounds 50\n  work 10s")
  gym.press(each("", "f\r"))
  expect gym.shows("Round 1/50")
  gym.press("{escape}[B")
  expect not gym.shows("Round 1/50") and gym.shows("Round 2/50") and gym.shows("Everyone: Row")
}

test "four groups leave room for large digits on a small screen" {
  var gym = started("groups Red, Blue, Green, Gold\ncircuit Rower, Kettlebells\n work 30s")
  gym.terminal.resize((44, 16))
  expect gym.shows("STATIONS") and gym.shows("▀▀") and gym.shows("Gold: wait → Rower")
}

test "too many groups for the screen take turns on it, and the digits stay" {
  names = List.filled_by(40, index => "Team {index + 1}").join(", ")
  var gym = started("groups {names}\ncircuit Rower\n work 30s")
  expect gym.shows("████") and gym.shows("Team 1: Rower") and not gym.shows("Team 40")
  gym.wait(3s)
  expect gym.shows("████") and gym.shows("Team 40: wait → Rower")
}

test "two groups aren't shown the same cut-off station" {
  var gym = started("groups Green, Gold\ncircuit Kettlebells 16kg, Kettlebells 24kg\n work 30s")
  gym.terminal.resize((40, 20))
  expect gym.shows("Green: Kettlebells 16kg → Kettlebells 24kg")
  expect gym.shows("Gold: Kettlebells 24kg → Kettlebells 16kg")
}

type GroupCount = Int where 2 <= it <= 6
type Columns = Int where 30 <= it <= 100
type Rows = Int where 16 <= it <= 30

test "each group gets to see all of its move, and the countdown stays" (
  count: GroupCount,
  columns: Columns,
  rows: Rows,
) {
  groups = List.filled_by(count, index => "Team {index}")
  name = each("Mat", "Heavy 壺鈴 swings left", "Kettlebellschwingen")
  stations = List.filled_by(count, index => "{name} #{index}")
  var gym = started("groups {groups.join(",")}\ncircuit {stations.join(",")}\n work 1m")
  gym.terminal.resize((columns, rows))

  var seen = ""
  for _ in 0..count {
    screen = gym.screen()
    left = seconds.format(gym.state.session.countdown())
    expect screen.contains("▀")
      or screen.contains("██ ")
      or screen.lines().any(line => line.trim() == left)
    seen += without_spaces(screen)
    gym.wait(3s)
  }

  for index, group in groups {
    move = "{group}: {stations[index]} → {stations[(index + 1) % count]}"
    expect seen.contains(without_spaces(move))
  }
}

fn without_spaces(text: Str) -> Text { text.words().list().join("") }

fn three_groups(columns: Int, rows: Int) -> Gym {
  var gym = open("groups Red, Blue, Green\ncircuit Row, Ski, Bike\n work 20s\n rest 5s")
  gym.terminal.resize((columns, rows))
  gym.press("f18:30\r ")
  gym
}

test "a short screen has the countdown, the exercise and the moves" {
  var gym = three_groups(80, each(10, 8))
  expect gym.shows_countdown("0:20") and gym.shows("STATIONS")
  expect gym.shows("Red: Row → Ski Blue: Ski → Bike Green: Bike → Row")
}

test "the smallest screen has the countdown and the exercise beside any question" {
  (keys, text) = each(
    ("", "Red: Row → Ski"),
    (" ", "PAUSED"),
    ("q", "End the class now? (y/n)"),
    ("f6:03\r", "That time has passed. Use the 24-hour clock. Finish by (HH:MM"),
  )
  var gym = three_groups(40, 6)
  gym.press(keys)
  expect gym.shows_countdown("0:20") and gym.shows("STATIONS") and gym.shows(text)
}

type Crowd = Int where 1 <= it <= 12

test "the countdown, the exercise and any question are on every screen from 40 by 6" (
  columns: SupportedColumns,
  rows: SupportedRows,
  count: Crowd,
  has_long_names: Bool,
  has_finish: Bool,
  is_paused: Bool,
) {
  (keys, question) = each(
    ("", ""),
    ("q", "End the class now? (y/n)"),
    ("f18:45", "): 18:45"),
    ("fsoon\r", "Type a time on the 24-hour clock, such as 18:45. Finish by (HH:MM"),
  )
  groups = List.filled_by(count, index => "Team {index}").join(",")
  station = if has_long_names { "The heavy kettlebells that are by the far door" } else { "Mat" }
  var gym = started("groups {groups}\ncircuit {station}, Ski\n work up to 20s Swings\n rest 5s")
  gym.terminal.resize((columns, rows))
  if has_finish { gym.press("f18:30\r") }
  if is_paused { gym.press(" ") }
  gym.press(keys)
  expect gym.shows_countdown("0:20") and gym.shows("SWINGS") and gym.shows(question)
  expect gym.shows("PAUSED") == is_paused

  // The moves outlast the totals, and the first of them is whole if it's there at all.
  if gym.shows("Team 0") or gym.shows("Work 0:00") { expect gym.shows("Team 0: {station} → Ski") }
}

test "three groups don't have to take turns on a screen that has room for the totals" {
  var gym = three_groups(each(40, 60, 80), each(6..25))
  expect gym.shows_countdown("0:20")
  expect not gym.shows("Work 0:00")
    or gym.shows("Red: Row → Ski Blue: Ski → Bike Green: Bike → Row")
}

test "the smallest screen has the plan, and each first station in turn" {
  var gym = open("groups Red, Blue, Green\n{opening_circuit}")
  gym.terminal.resize((40, 6))
  gym.press("f18:30\r")
  expect gym.shows("0:10 Stations") and gym.shows("Red: Row Blue: Ski") and gym.shows("space start")
  gym.wait(3s)
  expect gym.shows("Green: wait")
}

test "a screen of 80 by 24 has every line" {
  var gym = three_groups(80, 24)
  expect gym.screen().lines().map(line => line.trim_end()).join("\n") == """
     Workout                                                      1:15 to go  18:00
                                        Turn 1/3
                                        STATIONS



     ██████████████████                  ██████████████████      ██████████████████
     ██████████████████                  ██████████████████      ██████████████████
     ██████      ██████      ██████                  ██████      ██████      ██████
     ██████      ██████      ██████                  ██████      ██████      ██████
     ██████      ██████                  ██████████████████      ██████      ██████
     ██████      ██████                  ██████████████████      ██████      ██████
     ██████      ██████      ██████      ██████                  ██████      ██████
     ██████      ██████      ██████      ██████                  ██████      ██████
     ██████████████████                  ██████████████████      ██████████████████
     ██████████████████                  ██████████████████      ██████████████████


     ░░░░░░░░░░░░░░░░░░░░░░░░░░░░░░░░░░░░░░░░░░░░░░░░░░░░░░░░░░░░░░░░░░░░░░░░░░░░░░
                                    Next: Rest, 0:05
              Red: Row → Ski      Blue: Ski → Bike    Green: Bike → Row
              Finish by 18:30 · 0 optional rounds dropped · 28:45 to spare
                   Work 0:00 + rest 0:00 + paused 0:00 = 0:00 elapsed
     space pause  f finishing time  q quit  + / - 15s  s cut  r rounds
    """
}

test "at 80 by 24 the help has all the keys, however full the screen is" {
  groups = List.filled_by(each(1, 40), index => "Team {index}").join(",")
  var gym = started("groups {groups}\ncircuit Row\n rounds 20 (optional)\n  work up to 9s")
  gym.press("f18:30\r ")
  common = "space resume enter done f finishing time q quit + / - 15s s cut"
  expect gym.shows("{common} r rounds")
  gym.press("r")
  expect gym.shows("up previous down next d drop p prefer u unmark r close escape close {common}")
}

test "the countdown, the exercise and the picked round are on every screen from 40 by 6" (
  columns: SupportedColumns,
  rows: SupportedRows,
  count: Crowd,
  is_paused: Bool,
) {
  groups = List.filled_by(count, index => "Team {index}").join(",")
  finisher = "ladder 30 (optional)\n work 10m Kettlebell swings"
  var gym = started("groups {groups}\ncircuit Mat, Ski\n work up to 20s Pull\n{finisher}")
  gym.terminal.resize(if each(false, true) { (columns, rows) } else { (40, 6) })
  if is_paused { gym.press(" ") }
  gym.press("f18:05\rr{down.repeat(9)}p{each("", "q", "fsoon\r")}")
  expect gym.shows_countdown("0:20") and gym.shows("PULL")
  expect gym.picked().contains("Kettlebell swings") and gym.picked().ends_with("preferred dropped")
}

test "a name that's too wide for the list leaves room for the mark and the fate" {
  var gym = open("rounds 1 (optional)\n work 1m Heavy 壺鈴 swings by the far door")
  gym.terminal.resize((40, 6))
  gym.press("rp")
  expect gym.picked() == "Heavy 壺鈴 swings by… preferred kept"
}

test "the stations follow a round that - brings back" {
  var gym = open("groups Red, Blue\nwork 1m Jog\nrounds 1 (optional)\n circuit Row, Ski\n  work 5s")
  gym.finish_in(1m)
  gym.press(" ")
  expect not gym.shows("Red")
  gym.press("-")
  expect gym.shows("Red: together → Row Blue: together → Ski")
}

test "a narrow screen says how late the class will end, or how much there is to spare" {
  (text, time, amount, word) = each(
    ("work 30m Run", 5m, "25:00", "late"),
    ("work 30m Run", 50m, "20:00", "spare"),
    ("work 12h Walk", 5m, "11:55:00", "late"),
  )
  var gym = open(text)
  gym.terminal.resize((each(40, 58, 62), each(24, 6)))
  gym.finish_in(time)
  gym.press(each("", " "))
  expect gym.finish_line().has(amount) and gym.finish_line().has(word)
}

type Hours = Int where 0 <= it <= 12
type MinutesAllowed = Int where 1 <= it <= 720
type RoundCount = Int where 1 <= it <= 150

test "from 40 columns up, the finishing time's line is never cut, and only its count gives way" (
  columns: SupportedColumns,
  rows: SupportedRows,
  hours: Hours,
  count: RoundCount,
  minutes: MinutesAllowed,
  has_started: Bool,
) {
  var gym = open("work {hours}h1s Run\nrounds {count} (optional)\n work 4m Row")
  gym.terminal.resize((each(columns, 40, 80), rows))
  gym.finish_in(1m * minutes)
  if has_started { gym.press(" ") }

  kept = (minutes * 60 - hours * 3600 - 1).floor_div(240).clamp(0, count)
  spare = minutes * 60 - hours * 3600 - 1 - kept * 240
  outlook = if spare < 0 {
    "will end {seconds.format(-spare)} late"
  } else {
    "{seconds.format(spare)} to spare"
  }

  line = gym.finish_line().join(" ")
  expect line.ends_with(" · {outlook}") and not line.contains("…")

  dropped = (count - kept).with_noun("optional round", "optional rounds")
  in_full = "Finish by 19:00 · {dropped} dropped · {outlook}"
  if in_full.char_count() <= gym.frame().columns - 2 { expect line == in_full }
}

test "a class with nothing left to run still shows its finishing time" (columns: SupportedColumns) {
  var gym = open("rounds 100 (optional)\n work 5m")
  gym.terminal.resize((columns, 6))
  gym.finish_in(1m)
  expect gym.finish_line().join(" ").ends_with(" · nothing is left to run")
}
