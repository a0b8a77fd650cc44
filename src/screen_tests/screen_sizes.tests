// What the screen has room for, from 80 by 24 down to 40 by 6.
import ./gym { Gym, SupportedColumns, SupportedRows, down, escape, open, started, up }
import ./workouts { opening_circuit }

fn three_groups(columns: Int, rows: Int) -> Gym {
  var gym = open("groups Red, Blue, Green\ncircuit Row, Ski, Bike\n work 20s\n rest 5s")
  gym.terminal.resize((columns, rows))
  gym.press("f18:30\r ")
  gym
}

test "a screen of 80 by 24 has every line" {
  var gym = three_groups(80, 24)
  expect gym.screen().lines().map(line => line.trim_end()).join("\n") == """
     Workout                                                      1:15 to go  18:00
                                        Turn 1/3
                                        STATIONS



     ██████████████████                  ██████████████████      ██████████████████
     ██████████████████                  ██████████████████      ██████████████████
     ██████      ██████      ██████                  ██████      ██████      ██████
     ██████      ██████      ██████                  ██████      ██████      ██████
     ██████      ██████                  ██████████████████      ██████      ██████
     ██████      ██████                  ██████████████████      ██████      ██████
     ██████      ██████      ██████      ██████                  ██████      ██████
     ██████      ██████      ██████      ██████                  ██████      ██████
     ██████████████████                  ██████████████████      ██████████████████
     ██████████████████                  ██████████████████      ██████████████████


     ░░░░░░░░░░░░░░░░░░░░░░░░░░░░░░░░░░░░░░░░░░░░░░░░░░░░░░░░░░░░░░░░░░░░░░░░░░░░░░
                                    Next: Rest, 0:05
              Red: Row → Ski      Blue: Ski → Bike    Green: Bike → Row
              Finish by 18:30 · 0 optional rounds dropped · 28:45 to spare
                   Work 0:00 + rest 0:00 + paused 0:00 = 0:00 elapsed
     space pause  f finishing time  q quit  + / - 15s  s cut  r rounds
    """
}

test "at 80 by 24 the help has all the keys, however full the screen is" {
  groups = List.filled_by(each(1, 40), index => "Team {index}").join(",")
  var gym = started("groups {groups}\ncircuit Row\n rounds 20 (optional)\n  work up to 9s")
  gym.press("f18:30\r ")
  common = "space resume enter done f finishing time q quit + / - 15s s cut"
  expect gym.shows("{common} r rounds")
  gym.press("r")
  expect gym.shows("up previous down next d drop p prefer u unmark r close escape close {common}")
}

test "four groups leave room for large digits on a small screen" {
  var gym = started("groups Red, Blue, Green, Gold\ncircuit Rower, Kettlebells\n work 30s")
  gym.terminal.resize((44, 16))
  expect gym.shows("STATIONS") and gym.shows("▀▀") and gym.shows("Gold: wait → Rower")
}

test "a short screen has the countdown, the exercise and the moves" {
  var gym = three_groups(80, each(10, 8))
  expect gym.shows_countdown("0:20") and gym.shows("STATIONS")
  expect gym.shows("Red: Row → Ski Blue: Ski → Bike Green: Bike → Row")
}

test "three groups don't have to take turns on a screen that has room for the totals" {
  var gym = three_groups(each(40, 60, 80), each(6..25))
  expect gym.shows_countdown("0:20")
  expect not gym.shows("Work 0:00")
    or gym.shows("Red: Row → Ski Blue: Ski → Bike Green: Bike → Row")
}

test "the smallest screen has the plan, and each first station in turn" {
  var gym = open("groups Red, Blue, Green\n{opening_circuit}")
  gym.terminal.resize((40, 6))
  gym.press("f18:30\r")
  expect gym.shows("0:10 Stations") and gym.shows("Red: Row Blue: Ski") and gym.shows("space start")
  gym.wait(3s)
  expect gym.shows("Green: wait")
}

test "the smallest screen has the countdown and the exercise beside any question" {
  (keys, text) = each(
    ("", "Red: Row → Ski"),
    (" ", "PAUSED"),
    ("q", "End the class now? (y/n)"),
    ("f6:03\r", "That time has passed. Use the 24-hour clock. Finish by (HH:MM"),
  )
  var gym = three_groups(40, 6)
  gym.press(keys)
  expect gym.shows_countdown("0:20") and gym.shows("STATIONS") and gym.shows(text)
}

test "a narrow list loses a round's outer labels, then its length and then its own label" {
  (columns, words) = each(
    (80, "Round 1/2 · Rung 2/2 Kettlebell swings 1:00"),
    (60, "Rung 2/2 Kettlebell swings 1:00"),
    (46, "Rung 2/2 Kettlebell swings"),
    (40, "Kettlebell swings"),
  )
  var gym = open("work 1m Jog\nrounds 2\n ladder 2 (last 1 optional)\n  work 1m Kettlebell swings")
  gym.terminal.resize((columns, 24))
  gym.press("rp")
  expect gym.picked() == "{words} preferred kept"
}

test "a name that's too wide for the list leaves room for the mark and the fate" {
  var gym = open("rounds 1 (optional)\n work 1m Heavy 壺鈴 swings by the far door")
  gym.terminal.resize((40, 6))
  gym.press("rp")
  expect gym.picked() == "Heavy 壺鈴 swings by… preferred kept"
}

// There may be too many groups for a small screen to show at once.
type FewOrManyGroups = Int where 1 <= it <= 12

test "the countdown, the exercise and any question are on every screen from 40 by 6" (
  columns: SupportedColumns,
  rows: SupportedRows,
  count: FewOrManyGroups,
  has_long_names: Bool,
  has_finish: Bool,
  is_paused: Bool,
) {
  (keys, question) = each(
    ("", ""),
    ("q", "End the class now? (y/n)"),
    ("f18:45", "): 18:45"),
    ("fsoon\r", "Type a time on the 24-hour clock, such as 18:45. Finish by (HH:MM"),
  )
  groups = List.filled_by(count, index => "Team {index}").join(",")
  station = if has_long_names { "The heavy kettlebells that are by the far door" } else { "Mat" }
  var gym = started("groups {groups}\ncircuit {station}, Ski\n work up to 20s Swings\n rest 5s")
  gym.terminal.resize((columns, rows))
  if has_finish { gym.press("f18:30\r") }
  if is_paused { gym.press(" ") }
  gym.press(keys)
  expect gym.shows_countdown("0:20") and gym.shows("SWINGS") and gym.shows(question)
  expect gym.shows("PAUSED") == is_paused

  // The moves outlast the totals, and the first of them is whole if it's there at all.
  if gym.shows("Team 0") or gym.shows("Work 0:00") { expect gym.shows("Team 0: {station} → Ski") }
}

test "unless a save has failed, the picked round joins the countdown on every screen from 40 by 6" (
  columns: SupportedColumns,
  rows: SupportedRows,
  count: FewOrManyGroups,
  is_paused: Bool,
) {
  groups = List.filled_by(count, index => "Team {index}").join(",")
  finisher = "ladder 30 (optional)\n work 10m Kettlebell swings"
  var gym = started("groups {groups}\ncircuit Mat, Ski\n work up to 20s Pull\n{finisher}")
  gym.terminal.resize(if each(false, true) { (columns, rows) } else { (40, 6) })
  if is_paused { gym.press(" ") }
  gym.press("f18:05\rr{down.repeat(9)}p{each("", "q", "fsoon\r")}")
  expect gym.shows_countdown("0:20") and gym.shows("PULL")
  expect gym.picked().contains("Kettlebell swings") and gym.picked().ends_with("preferred dropped")
}
