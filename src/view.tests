// These tests run the view with no terminal.
import ./screen_tests/gym { Gym, SupportedColumns, SupportedRows, down, escape, open, started, up }
import ./screen_tests/workouts { five_rounds, nested_bike, opening_circuit, optional_row }

test "each group is told where it is and where it goes next" {
  var gym = started("""
    groups Red, Blue, Gold
    work 10s Jog
    circuit Rower, Bike
      work 10s
      rest 5s
    work 10s Stretch
    """)
  expect gym.shows("Red: together → Rower Blue: together → Bike Gold: together → wait")
  gym.wait(each(10s, 20s))
  expect gym.shows("Red: Rower → Bike Blue: Bike → wait Gold: wait → Rower")
  gym.wait(30s)
  expect gym.shows("Red: wait → together Blue: Rower → together Gold: Bike → together")
  gym.wait(15s)
  expect not gym.shows("Red")
}

test "nobody is sent on during a rest between two sets at one station" {
  var gym = started("circuit Rower, Bike\n rounds 2\n  work 10s\n  rest 10s")
  gym.wait(10s)
  expect gym.shows("Everyone: Rower (stay)")
  gym.wait(20s)
  expect gym.shows("Everyone: Rower → Bike")
}

test "a rest at the start of a turn points to that turn's station" {
  var gym = started("circuit Rower, Bike, Mat\n rest 10s\n work 10s")
  gym.wait(20s)
  expect gym.shows("Everyone: Rower → Bike")
}

test "a finishing time drops rounds, and more go while the class waits to start" {
  var gym = open(five_rounds)
  gym.press("f18:04\r")
  expect gym.shows("Finish by 18:04 · 1 optional round dropped · 0:00 to spare")
  expect gym.shows("Squats Round 4/5") and gym.shows("Squats (dropped) Round 5/5")
  gym.wait(500ms)
  expect gym.shows("2 optional rounds dropped · 0:59 to spare")
  gym.wait(149500ms)
  expect gym.shows("3 optional rounds dropped · will end 0:30 late")
}

test "a class that fits exactly loses nothing as it runs" {
  var gym = started(five_rounds)
  gym.press("f18:05\r")
  for _ in 0..42 { gym.wait(7300ms) }
  expect gym.shows("= 5:00 elapsed")
}

test "a pause costs rounds, and clearing the finishing time brings them back" {
  var gym = started(five_rounds)
  gym.press("f18:05\r ")
  gym.wait(90s)
  expect gym.shows("2 optional rounds dropped") and gym.shows("3:00 to go")
  gym.press("f\r")
  expect not gym.shows("Finish by") and gym.shows("5:00 to go")
}

test "finishing early brings back the next round, if no rest takes the time" {
  var gym = started("rounds 2 (last 1 optional)\n work up to 2m")
  gym.press("f18:03\r")
  gym.wait(1m)
  expect gym.shows("Last one!")
  gym.press("\r")
  expect gym.shows("Round 2/2") and gym.shows("0:00 to spare")
}

test "finishing early brings back no round that there's still no time for" {
  var gym = started("rounds 2 (last 1 optional)\n work up to 2m")
  gym.press("f18:03\r")
  gym.wait(61s)
  gym.press("\r")
  expect gym.shows("FINISHED")
}

test "setting the computer's clock moves the finishing time, and not the countdown" {
  var gym = started(five_rounds)
  gym.press("f18:05\r")
  gym.now.wall += 1h
  gym.wait(1s)
  expect gym.shows("3 optional rounds dropped · will end 57:00 late") and gym.shows_large("0:39")
  gym.now.wall -= 1h
  gym.wait(1s)
  expect gym.shows("0 optional rounds dropped · 0:00 to spare") and gym.shows_large("0:38")
}

test "a class with every round dropped doesn't start" {
  var gym = open("rounds 1 (optional)\n work 5m")
  gym.press("f18:01\r ")
  expect gym.shows("nothing is left to run") and gym.state.start is none
}

test "nobody is pointed to a round that's dropped" {
  var gym = started(
    "work 10s\nrounds 1 (optional)\n circuit Rower\n  work 5m\ncircuit Mat\n work 10s Plank"
  )
  gym.press("f18:01\r")
  expect gym.shows("Next: Plank") and gym.shows("together → Mat")
}

test "groups see their first stations before the start" {
  warm_up = each("", "rest 10s\n")
  var gym = open("groups Red, Blue, Green\n{warm_up}{opening_circuit}")
  expect gym.shows("Red: Row Blue: Ski Green: wait") and gym.shows("0:10 Stations Turn 3/3")
  gym.press(" ")
  if not warm_up.is_empty() { gym.wait(10s) }
  expect gym.shows("Red: Row → Ski Blue: Ski → wait Green: wait → Row")
}

test "the first stations come and go with the finishing time" {
  var gym = open("groups Red, Blue, Green\nrounds 1 (optional)\n work 10m Jog\n{opening_circuit}")
  expect not gym.shows("Red")
  gym.press("f18:05\r")
  expect gym.shows("Jog (dropped)") and gym.shows("Red: Row Blue: Ski Green: wait")
  gym.press("f\r")
  expect not gym.shows("Red")
}

type Opening = rest | jog | optional_jog | circuit | optional_circuit | optional_sets

table lines_of(opening: Opening) -> Str {
  :rest             => "rest 20s"
  :jog              => "work 20s Jog"
  :optional_jog     => "rounds 1 (optional)\n work 4m Jog"
  :circuit          => "circuit Row, Ski\n rest 5s\n work 20s"
  :optional_circuit => "rounds 1 (optional)\n circuit Bike, Mat, Rope\n  work 1m"
  :optional_sets    => "circuit Bar, Box\n rounds 1 (optional)\n  work 1m"
}

type Minutes = Int where 1 <= it <= 9

test "a group first works where it was shown before the start" (
  openings: List<Opening>,
  count: GroupCount,
  minutes: Minutes?,
) {
  groups = List.filled_by(count, index => "Team{index}")
  lines = openings.first_items(4).map(opening => "{lines_of(opening)}\n").join("")
  var gym = open("groups {groups.join(",")}\n{lines}{opening_circuit}")
  if minutes is some(minute) { gym.press("f18:0{minute}\r") }
  shown = gym.places(groups)
  gym.press(" ")
  while gym.state.session.current?.kind == :rest { gym.wait(5s) }
  if gym.shows("JOG") {
    expect shown.is_empty()
  } else {
    expect shown.size == count and shown == gym.places(groups)
  }
}

test "too many groups for the screen take turns on it before the start too" {
  names = List.filled_by(40, index => "Team {index + 1}").join(", ")
  var gym = open("groups {names}\n{opening_circuit}")
  expect gym.shows("Team 1: Row") and not gym.shows("Team 40")
  gym.wait(3s)
  expect gym.shows("Team 40: wait") and gym.shows("0:10 Stations Turn 1/40")
}

test "the arrows scroll the plan above the stations, even after a question" {
  var gym = open("circuit Row\n rounds 50\n  work 10s")
  gym.press(each("", "f\r"))
  expect gym.shows("Round 1/50")
  gym.press("{escape}[B")
  expect not gym.shows("Round 1/50") and gym.shows("Round 2/50") and gym.shows("Everyone: Row")
}

test "four groups leave room for large digits on a small screen" {
  var gym = started("groups Red, Blue, Green, Gold\ncircuit Rower, Kettlebells\n work 30s")
  gym.terminal.resize((44, 16))
  expect gym.shows("STATIONS") and gym.shows("▀▀") and gym.shows("Gold: wait → Rower")
}

test "too many groups for the screen take turns on it, and the digits stay" {
  names = List.filled_by(40, index => "Team {index + 1}").join(", ")
  var gym = started("groups {names}\ncircuit Rower\n work 30s")
  expect gym.shows("████") and gym.shows("Team 1: Rower") and not gym.shows("Team 40")
  gym.wait(3s)
  expect gym.shows("████") and gym.shows("Team 40: wait → Rower")
}

test "two groups aren't shown the same cut-off station" {
  var gym = started("groups Green, Gold\ncircuit Kettlebells 16kg, Kettlebells 24kg\n work 30s")
  gym.terminal.resize((40, 20))
  expect gym.shows("Green: Kettlebells 16kg → Kettlebells 24kg")
  expect gym.shows("Gold: Kettlebells 24kg → Kettlebells 16kg")
}

type GroupCount = Int where 2 <= it <= 6
type Columns = Int where 30 <= it <= 100
type Rows = Int where 16 <= it <= 30

test "each group gets to see all of its move, and the countdown stays" (
  count: GroupCount,
  columns: Columns,
  rows: Rows,
) {
  groups = List.filled_by(count, index => "Team {index}")
  name = each("Mat", "Heavy 壺鈴 swings left", "Kettlebellschwingen")
  stations = List.filled_by(count, index => "{name} #{index}")
  var gym = started("groups {groups.join(",")}\ncircuit {stations.join(",")}\n work 1m")
  gym.terminal.resize((columns, rows))

  var seen = ""
  for _ in 0..count {
    screen = gym.screen()
    left = seconds.format(gym.state.session.countdown())
    expect screen.contains("▀")
      or screen.contains("██ ")
      or screen.lines().any(line => line.trim() == left)
    seen += without_spaces(screen)
    gym.wait(3s)
  }

  for index, group in groups {
    move = "{group}: {stations[index]} → {stations[(index + 1) % count]}"
    expect seen.contains(without_spaces(move))
  }
}

fn without_spaces(text: Str) -> Text { text.words().list().join("") }

fn three_groups(columns: Int, rows: Int) -> Gym {
  var gym = open("groups Red, Blue, Green\ncircuit Row, Ski, Bike\n work 20s\n rest 5s")
  gym.terminal.resize((columns, rows))
  gym.press("f18:30\r ")
  gym
}

test "a short screen has the countdown, the exercise and the moves" {
  var gym = three_groups(80, each(10, 8))
  expect gym.shows_countdown("0:20") and gym.shows("STATIONS")
  expect gym.shows("Red: Row → Ski Blue: Ski → Bike Green: Bike → Row")
}

test "the smallest screen has the countdown and the exercise beside any question" {
  (keys, text) = each(
    ("", "Red: Row → Ski"),
    (" ", "PAUSED"),
    ("q", "End the class now? (y/n)"),
    ("f6:03\r", "That time has passed. Use the 24-hour clock. Finish by (HH:MM"),
  )
  var gym = three_groups(40, 6)
  gym.press(keys)
  expect gym.shows_countdown("0:20") and gym.shows("STATIONS") and gym.shows(text)
}

type Crowd = Int where 1 <= it <= 12

test "the countdown, the exercise and any question are on every screen from 40 by 6" (
  columns: SupportedColumns,
  rows: SupportedRows,
  count: Crowd,
  has_long_names: Bool,
  has_finish: Bool,
  is_paused: Bool,
) {
  (keys, question) = each(
    ("", ""),
    ("q", "End the class now? (y/n)"),
    ("f18:45", "): 18:45"),
    ("fsoon\r", "Type a time on the 24-hour clock, such as 18:45. Finish by (HH:MM"),
  )
  groups = List.filled_by(count, index => "Team {index}").join(",")
  station = if has_long_names { "The heavy kettlebells that are by the far door" } else { "Mat" }
  var gym = started("groups {groups}\ncircuit {station}, Ski\n work up to 20s Swings\n rest 5s")
  gym.terminal.resize((columns, rows))
  if has_finish { gym.press("f18:30\r") }
  if is_paused { gym.press(" ") }
  gym.press(keys)
  expect gym.shows_countdown("0:20") and gym.shows("SWINGS") and gym.shows(question)
  expect gym.shows("PAUSED") == is_paused

  // The moves outlast the totals, and the first of them is whole if it's there at all.
  if gym.shows("Team 0") or gym.shows("Work 0:00") { expect gym.shows("Team 0: {station} → Ski") }
}

test "three groups don't have to take turns on a screen that has room for the totals" {
  var gym = three_groups(each(40, 60, 80), each(6..25))
  expect gym.shows_countdown("0:20")
  expect not gym.shows("Work 0:00")
    or gym.shows("Red: Row → Ski Blue: Ski → Bike Green: Bike → Row")
}

test "the smallest screen has the plan, and each first station in turn" {
  var gym = open("groups Red, Blue, Green\n{opening_circuit}")
  gym.terminal.resize((40, 6))
  gym.press("f18:30\r")
  expect gym.shows("0:10 Stations") and gym.shows("Red: Row Blue: Ski") and gym.shows("space start")
  gym.wait(3s)
  expect gym.shows("Green: wait")
}

test "a screen of 80 by 24 has every line" {
  var gym = three_groups(80, 24)
  expect gym.screen().lines().map(line => line.trim_end()).join("\n") == """
     Workout                                                      1:15 to go  18:00
                                        Turn 1/3
                                        STATIONS



     ██████████████████                  ██████████████████      ██████████████████
     ██████████████████                  ██████████████████      ██████████████████
     ██████      ██████      ██████                  ██████      ██████      ██████
     ██████      ██████      ██████                  ██████      ██████      ██████
     ██████      ██████                  ██████████████████      ██████      ██████
     ██████      ██████                  ██████████████████      ██████      ██████
     ██████      ██████      ██████      ██████                  ██████      ██████
     ██████      ██████      ██████      ██████                  ██████      ██████
     ██████████████████                  ██████████████████      ██████████████████
     ██████████████████                  ██████████████████      ██████████████████


     ░░░░░░░░░░░░░░░░░░░░░░░░░░░░░░░░░░░░░░░░░░░░░░░░░░░░░░░░░░░░░░░░░░░░░░░░░░░░░░
                                    Next: Rest, 0:05
              Red: Row → Ski      Blue: Ski → Bike    Green: Bike → Row
              Finish by 18:30 · 0 optional rounds dropped · 28:45 to spare
                   Work 0:00 + rest 0:00 + paused 0:00 = 0:00 elapsed
     space pause  f finishing time  q quit  + / - 15s  s cut  r rounds
    """
}

test "added time drops a round as soon as it no longer fits" {
  var gym = open(optional_row)
  gym.finish_in(8m + 20s)
  gym.press(" +")
  expect gym.shows("Next: Row") and gym.shows("8:15 to go")
  gym.press("+")
  expect gym.shows("Next: Stretch") and gym.shows("4:30 to go")
}

test "a cut brings back the very next round" {
  var gym = open(optional_row)
  gym.finish_in(6m + 30s)
  gym.press(" ")
  expect gym.shows("Next: Stretch")
  gym.press_at(2500ms, "s")
  expect gym.shows("ROW") and gym.shows("5:00 to go")
}

test "r lists the optional rounds in written order, until Escape or r" {
  var gym = open(nested_bike)
  gym.finish_in(7m + 30s)
  gym.press("r")
  expect gym.shows(
    "> Round 1/1 Row 4:00 kept Round 1/1 Ski 5:00 kept Round 1/1 · Round 1/1 Bike 3:00 dropped"
  )
  gym.press(each("r", escape))
  expect gym.shows("Bike (dropped)") and gym.picked() == ""
}

test "the list says if no optional rounds are ahead, and goes when the class ends" {
  var gym = started(each("work 5s", "rounds 1 (optional)\n work 5s"))
  gym.press("r{down}{up}")
  expect gym.shows("No optional rounds")
  gym.press_at(5s, each("", "r"))
  expect gym.shows("FINISHED") and not gym.shows("rounds")
}

test "the arrows move the pick and scroll, and stop at the ends" {
  var gym = open("work 1m\nladder 50 (optional)\n work 1s +1s Row")
  gym.press("r{each("", " ")}{up}{down}")
  expect gym.picked() == "Rung 2/50 Row 0:02 kept" and not gym.shows("Rung 50/50")
  gym.press("{down.repeat(60)}{up}")
  expect gym.picked() == "Rung 49/50 Row 0:49 kept" and not gym.shows("Rung 2/50")
  gym.press("rr")
  expect gym.picked() == "Rung 1/50 Row 0:01 kept"
}

test "the arrows scroll the plan again once the list is closed" {
  var gym = open("rounds 50 (optional)\n work 10s")
  gym.press("rr{down}")
  expect not gym.shows("Round 1/50") and gym.shows("Round 2/50")
}

test "the pick stays on its round, until that leaves the list" {
  var gym = started("work 5s Jog\nrounds 4 (optional)\n work 5s Row")
  gym.press("r{down}")
  gym.wait(5s)
  expect gym.shows("Optional rounds > Round 2/4")
  gym.wait(5s)
  expect gym.shows("Optional rounds Round 3/4") and gym.picked() == ""
  gym.press(each(up, down))
  expect gym.picked() == "Round 3/4 Row 0:05 kept"
}

test "Space, Enter, + and s work while the list is open" {
  var gym = open("work up to 10s Run\n{optional_row}")
  gym.press("r ")
  gym.press_at(2s, "\r+")
  gym.press_at(4s, "s ")
  expect gym.shows("ROW PAUSED") and gym.shows("No optional rounds")
  expect gym.has_recorded("Run up to 0:10 0:02 0:02 Jog 3:00 0:02 added 0:15; cut 3:13")
}

test "d drops the picked round as the class runs, on the smallest screen" {
  var gym = started("work 5s Jog\nrounds 3 (optional)\n work 5s Row")
  gym.terminal.resize((40, 6))
  gym.press_at(1500ms, "r")
  expect gym.picked() == "Round 1/3 Row 0:05 kept"
    and gym.shows("JOG")
    and gym.shows_countdown("0:04")
  gym.press_at(5500ms, "d")
  expect not gym.shows("Round 1/3") and not gym.shows("dropped")
  gym.press_at(6500ms, down)
  gym.press_at(7500ms, "d")
  expect gym.picked() == "Round 2/3 Row 0:05 drop dropped" and gym.shows("1 optional round dropped")
  gym.wait(1m)
  expect gym.has_recorded("0:05 Round 1/3 Row 0:05 - Round 2/3 dropped by coach 0:10 Row 0:05 0:05")
  expect gym.has_recorded("= 0:15 elapsed")
}

test "a d that's a moment too late drops nothing" {
  var gym = started("work 5s Jog\nrounds 3 (optional)\n work 5s Row")
  gym.press("r")
  gym.now.steady += 5s
  gym.press("d")
  expect gym.shows("Round 1/3 ROW") and gym.shows("0:15 to go")
}

const optional_jog = "groups Red, Blue\nrounds 1 (optional)\n work 1m Jog"

test "the stations follow a mark, and come first in the record's note" {
  var gym = open("{optional_jog}\n{opening_circuit}")
  gym.press("rdr")
  expect gym.shows("Jog (dropped)") and gym.shows("Red: Row Blue: Ski")
  gym.press(" ")
  gym.press_at(1500ms, "+")
  gym.press_at(3500ms, "s")
  expect gym.has_recorded("0:10 0:03 Turn 1/2 Red: Row, Blue: Ski; added 0:15; cut 0:22")
}

test "a class with everything marked to drop says so, and waits until it's unmarked" {
  var gym = open(optional_jog)
  gym.terminal.resize(each((80, 24), (40, 6)))
  gym.press("{each("", "f18:30\r")}rdr ")
  expect gym.shows("nothing is left to run") and gym.state.start is none
  gym.press("ru ")
  expect gym.shows("JOG")
}

test "a marked round is the coach's doing even inside a trimmed one, and they count as one" {
  var gym = open(nested_bike)
  gym.finish_in(5m + 30s)
  gym.press("r{down}{down}d ")
  expect gym.shows("1 optional round dropped")
  gym.wait(10m)
  expect gym.has_recorded("Round 1/1 dropped Bike 3:00 - Round 1/1 · Round 1/1 dropped by coach")
}

test "two rounds with the same periods each have their own mark" {
  var gym = open("rounds 1 (optional)\n ladder 1 (optional)\n  work 1m Row\nwork 1m")
  gym.press("rd{down}u")
  expect gym.shows("Round 1/1 Row 1:00 drop dropped > Round 1/1 · Rung 1/1 Row 1:00 dropped")
  gym.press("d")
  expect gym.shows("1 optional round dropped")
  gym.press("{up}u")
  expect gym.shows("> Round 1/1 Row 1:00 dropped Round 1/1 · Rung 1/1 Row 1:00 drop dropped")
}

test "preferred rounds are kept first, in written order" {
  var gym =
    open("rounds 1 (optional)\n work 4m Row\nrounds 1 (optional)\n work 4m Ski\nwork 1m Stretch")
  gym.finish_in(6m + 30s)
  gym.press("r")
  expect gym.shows("Row 4:00 kept") and gym.shows("Ski 4:00 dropped")
  gym.press("{down}p")
  expect gym.shows("Row 4:00 dropped") and gym.shows("Ski 4:00 preferred kept")
  gym.press("{up}p")
  expect gym.shows("Row 4:00 preferred kept") and gym.shows("Ski 4:00 preferred dropped")
  gym.press("d")
  expect gym.shows("Row 4:00 drop dropped") and gym.shows("Ski 4:00 preferred kept")
  gym.press("f\r")
  expect gym.kept() == "Ski Stretch"
  expect gym.shows("5:00 to go") and gym.shows("1 optional round dropped")
  gym.press(" ")
  expect gym.has_recorded("Notes Row 4:00 - Round 1/1 dropped by coach")
}

test "preferring a round doesn't prefer those inside it" {
  var gym = open(nested_bike)
  gym.finish_in(7m + 30s)
  gym.press(each("", "r{down}p"))
  expect gym.kept() == "Row Ski Stretch"
}

test "a preferred round is kept with the round around it, or neither is on its account" {
  (time, kept) = each((7m + 30s, "Ski Bike Stretch"), (5m + 30s, "Row Stretch"))
  var gym = open(nested_bike)
  gym.finish_in(time)
  gym.press("r{down}{down}p")
  expect gym.kept() == kept
}

test "a round that's marked to drop takes a preferred one with it" {
  var gym = open(nested_bike)
  gym.press("r{down}{down}p{up}d")
  expect gym.kept() == "Row Stretch"
}

test "a preferred round that goes with a marked one keeps nothing around that" {
  var gym = open(nested_bike.replace("work 3m Bike", "rounds 1 (optional)\n      work 3m Bike"))
  gym.finish_in(5m + 30s)
  gym.press("r{down}{down}d{down}p")
  expect gym.kept() == "Row Stretch"
}

test "at 80 by 24 the help has all the keys, however full the screen is" {
  groups = List.filled_by(each(1, 40), index => "Team {index}").join(",")
  var gym = started("groups {groups}\ncircuit Row\n rounds 20 (optional)\n  work up to 9s")
  gym.press("f18:30\r ")
  common = "space resume enter done f finishing time q quit + / - 15s s cut"
  expect gym.shows("{common} r rounds")
  gym.press("r")
  expect gym.shows("up previous down next d drop p prefer u unmark r close escape close {common}")
}

test "the countdown, the exercise and the picked round are on every screen from 40 by 6" (
  columns: SupportedColumns,
  rows: SupportedRows,
  count: Crowd,
  is_paused: Bool,
) {
  groups = List.filled_by(count, index => "Team {index}").join(",")
  finisher = "ladder 30 (optional)\n work 10m Kettlebell swings"
  var gym = started("groups {groups}\ncircuit Mat, Ski\n work up to 20s Pull\n{finisher}")
  gym.terminal.resize(if each(false, true) { (columns, rows) } else { (40, 6) })
  if is_paused { gym.press(" ") }
  gym.press("f18:05\rr{down.repeat(9)}p{each("", "q", "fsoon\r")}")
  expect gym.shows_countdown("0:20") and gym.shows("PULL")
  expect gym.picked().contains("Kettlebell swings") and gym.picked().ends_with("preferred dropped")
}

test "a name that's too wide for the list leaves room for the mark and the fate" {
  var gym = open("rounds 1 (optional)\n work 1m Heavy 壺鈴 swings by the far door")
  gym.terminal.resize((40, 6))
  gym.press("rp")
  expect gym.picked() == "Heavy 壺鈴 swings by… preferred kept"
}

test "- brings a round back as soon as it fits" {
  var gym = open(optional_row)
  gym.finish_in(7m + 40s)
  gym.press(" ")
  gym.press_at(1500ms, "-")
  expect gym.shows("Next: Stretch") and gym.shows("1 optional round dropped")
  gym.press_at(2500ms, "-")
  expect gym.shows("Next: Row") and gym.shows("7:28 to go") and gym.shows("0:10 to spare")
}

test "the stations follow a round that - brings back" {
  var gym = open("groups Red, Blue\nwork 1m Jog\nrounds 1 (optional)\n circuit Row, Ski\n  work 5s")
  gym.finish_in(1m)
  gym.press(" ")
  expect not gym.shows("Red")
  gym.press("-")
  expect gym.shows("Red: together → Row Blue: together → Ski")
}

test "a narrow screen says how late the class will end, or how much there is to spare" {
  (text, time, amount, word) = each(
    ("work 30m Run", 5m, "25:00", "late"),
    ("work 30m Run", 50m, "20:00", "spare"),
    ("work 12h Walk", 5m, "11:55:00", "late"),
  )
  var gym = open(text)
  gym.terminal.resize((each(40, 58, 62), each(24, 6)))
  gym.finish_in(time)
  gym.press(each("", " "))
  expect gym.finish_line().has(amount) and gym.finish_line().has(word)
}

type Hours = Int where 0 <= it <= 12
type MinutesAllowed = Int where 1 <= it <= 720
type RoundCount = Int where 1 <= it <= 150

test "from 40 columns up, the finishing time's line is never cut, and only its count gives way" (
  columns: SupportedColumns,
  rows: SupportedRows,
  hours: Hours,
  count: RoundCount,
  minutes: MinutesAllowed,
  has_started: Bool,
) {
  var gym = open("work {hours}h1s Run\nrounds {count} (optional)\n work 4m Row")
  gym.terminal.resize((each(columns, 40, 80), rows))
  gym.finish_in(1m * minutes)
  if has_started { gym.press(" ") }

  kept = (minutes * 60 - hours * 3600 - 1).floor_div(240).clamp(0, count)
  spare = minutes * 60 - hours * 3600 - 1 - kept * 240
  outlook = if spare < 0 {
    "will end {seconds.format(-spare)} late"
  } else {
    "{seconds.format(spare)} to spare"
  }

  line = gym.finish_line().join(" ")
  expect line.ends_with(" · {outlook}") and not line.contains("…")

  dropped = (count - kept).with_noun("optional round", "optional rounds")
  in_full = "Finish by 19:00 · {dropped} dropped · {outlook}"
  if in_full.char_count() <= gym.frame().columns - 2 { expect line == in_full }
}

test "a class with nothing left to run still shows its finishing time" (columns: SupportedColumns) {
  var gym = open("rounds 100 (optional)\n work 5m")
  gym.terminal.resize((columns, 6))
  gym.finish_in(1m)
  expect gym.finish_line().join(" ").ends_with(" · nothing is left to run")
}

const hollow_finisher = """
  work 1m Jog
  rounds 1 (optional)
    work 4m Row
  rounds 1 (optional)
    rounds 3 (optional)
      work 1m Finisher
  """

test "preferring a round that holds only optional rounds keeps those, and marks none of them" {
  var gym = open(hollow_finisher)
  gym.finish_in(5m + 30s)
  gym.press("r{down}p")
  expect gym.kept() == "Jog Finisher Finisher Finisher" and gym.shows("4:00 to go")
  expect gym.shows("Row 4:00 dropped > Round 1/1 Finisher 3:00 preferred kept")
  expect gym.screen().count("Finisher  1:00") == 3 and gym.screen().count("preferred") == 1
  gym.press("{down}d")
  expect gym.kept() == "Jog Finisher Finisher" and gym.shows("3:00 to go")
  gym.press("u{up}u")
  expect gym.kept() == "Jog Row" and gym.shows("5:00 to go")
}

test "a preferred round with a period of its own doesn't prefer those inside it" {
  var gym = open(hollow_finisher.replace("  rounds 3", "  work 30s Set up\n  rounds 3"))
  gym.finish_in(5m + 45s)
  gym.press("r{down}p")
  expect gym.kept() == "Jog Row Set up" and gym.shows("5:30 to go")
}

test "a preference is passed on again, and lasts after the outer round has begun" {
  var gym = open("""
    rounds 1 (optional)
      rounds 2 (optional)
        rounds 1 (optional)
          work 1m Finisher
          rounds 1 (optional)
            work 1m Extra
    """)
  gym.finish_in(2m + 30s)
  gym.press("rp ")
  gym.wait(30s)
  expect gym.kept() == "Finisher Finisher"
}
