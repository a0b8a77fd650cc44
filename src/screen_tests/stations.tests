// Where the screen sends each group.
import ../seconds
import ./gym { escape, open, started }
import ./workouts { opening_circuit }

// There are few enough groups for all of their first stations to be on one page.
type FewGroups = Int where 2 <= it <= 6

// Before the start

test "groups see their first stations before the start" {
  warm_up = each("", "rest 10s\n")
  var gym = open("groups Red, Blue, Green\n{warm_up}{opening_circuit}")
  expect gym.shows("Red: Row Blue: Ski Green: wait") and gym.shows("0:10 Stations Turn 3/3")
  gym.press(" ")
  if not warm_up.is_empty() { gym.wait(10s) }
  expect gym.shows("Red: Row → Ski Blue: Ski → wait Green: wait → Row")
}

test "the first stations come and go with the finishing time" {
  var gym = open("groups Red, Blue, Green\nrounds 1 (optional)\n work 10m Jog\n{opening_circuit}")
  expect not gym.shows("Red")
  gym.press("f18:05\r")
  expect gym.shows("Jog (dropped)") and gym.shows("Red: Row Blue: Ski Green: wait")
  gym.press("f\r")
  expect not gym.shows("Red")
}

type Opening = rest | jog | optional_jog | circuit | optional_circuit | optional_sets

table lines_of(opening: Opening) -> Str {
  :rest             => "rest 20s"
  :jog              => "work 20s Jog"
  :optional_jog     => "rounds 1 (optional)\n work 4m Jog"
  :circuit          => "circuit Row, Ski\n rest 5s\n work 20s"
  :optional_circuit => "rounds 1 (optional)\n circuit Bike, Mat, Rope\n  work 1m"
  :optional_sets    => "circuit Bar, Box\n rounds 1 (optional)\n  work 1m"
}

type Minutes = Int where 1 <= it <= 9

test "a group first works where it was shown before the start" (
  openings: List<Opening>,
  count: FewGroups,
  minutes: Minutes?,
) {
  groups = List.filled_by(count, index => "Team{index}")
  lines = openings.first_items(4).map(opening => "{lines_of(opening)}\n").join("")
  var gym = open("groups {groups.join(",")}\n{lines}{opening_circuit}")
  if minutes is some(minute) { gym.press("f18:0{minute}\r") }
  shown = gym.places(groups)
  gym.press(" ")
  while gym.state.session.current?.kind == :rest { gym.wait(5s) }
  if gym.shows("JOG") {
    expect shown.is_empty()
  } else {
    expect shown.size == count and shown == gym.places(groups)
  }
}

test "too many groups for the screen take turns on it before the start too" {
  names = List.filled_by(40, index => "Team {index + 1}").join(", ")
  var gym = open("groups {names}\n{opening_circuit}")
  expect gym.shows("Team 1: Row") and not gym.shows("Team 40")
  gym.wait(3s)
  expect gym.shows("Team 40: wait") and gym.shows("0:10 Stations Turn 1/40")
}

test "the arrows scroll the plan above the stations, even after a question" {
  var gym = open("circuit Row\n rounds 50\n  work 10s")
  gym.press(each("", "f\r"))
  expect gym.shows("Round 1/50")
  gym.press("{escape}[B")
  expect not gym.shows("Round 1/50") and gym.shows("Round 2/50") and gym.shows("Everyone: Row")
}

// During the class

test "each group is told where it is and where it goes next" {
  var gym = started("""
    groups Red, Blue, Gold
    work 10s Jog
    circuit Rower, Bike
      work 10s
      rest 5s
    work 10s Stretch
    """)
  expect gym.shows("Red: together → Rower Blue: together → Bike Gold: together → wait")
  gym.wait(each(10s, 20s))
  expect gym.shows("Red: Rower → Bike Blue: Bike → wait Gold: wait → Rower")
  gym.wait(30s)
  expect gym.shows("Red: wait → together Blue: Rower → together Gold: Bike → together")
  gym.wait(15s)
  expect not gym.shows("Red")
}

test "nobody is sent on during a rest between two sets at one station" {
  var gym = started("circuit Rower, Bike\n rounds 2\n  work 10s\n  rest 10s")
  gym.wait(10s)
  expect gym.shows("Everyone: Rower (stay)")
  gym.wait(20s)
  expect gym.shows("Everyone: Rower → Bike")
}

test "a rest at the start of a turn points to that turn's station" {
  var gym = started("circuit Rower, Bike, Mat\n rest 10s\n work 10s")
  gym.wait(20s)
  expect gym.shows("Everyone: Rower → Bike")
}

test "nobody is pointed to a round that's dropped" {
  var gym = started(
    "work 10s\nrounds 1 (optional)\n circuit Rower\n  work 5m\ncircuit Mat\n work 10s Plank"
  )
  gym.press("f18:01\r")
  expect gym.shows("Next: Plank") and gym.shows("together → Mat")
}

test "the stations follow a round that - brings back" {
  var gym = open("groups Red, Blue\nwork 1m Jog\nrounds 1 (optional)\n circuit Row, Ski\n  work 5s")
  gym.finish_in(1m)
  gym.press(" ")
  expect not gym.shows("Red")
  gym.press("-")
  expect gym.shows("Red: together → Row Blue: together → Ski")
}

// Moves that don't fit

test "too many groups for the screen take turns on it, and the digits stay" {
  names = List.filled_by(40, index => "Team {index + 1}").join(", ")
  var gym = started("groups {names}\ncircuit Rower\n work 30s")
  expect gym.shows("████") and gym.shows("Team 1: Rower") and not gym.shows("Team 40")
  gym.wait(3s)
  expect gym.shows("████") and gym.shows("Team 40: wait → Rower")
}

test "two groups aren't shown the same cut-off station" {
  var gym = started("groups Green, Gold\ncircuit Kettlebells 16kg, Kettlebells 24kg\n work 30s")
  gym.terminal.resize((40, 20))
  expect gym.shows("Green: Kettlebells 16kg → Kettlebells 24kg")
  expect gym.shows("Gold: Kettlebells 24kg → Kettlebells 16kg")
}

// These screens may be narrow enough to wrap a move, but are tall enough to show one whole.
type ColumnsThatMayWrap = Int where 30 <= it <= 100
type RowsForWholeMove = Int where 16 <= it <= 30

fn without_spaces(text: Str) -> Text { text.words().list().join("") }

test "each group gets to see all of its move, and the countdown stays" (
  count: FewGroups,
  columns: ColumnsThatMayWrap,
  rows: RowsForWholeMove,
) {
  groups = List.filled_by(count, index => "Team {index}")
  name = each("Mat", "Heavy 壺鈴 swings left", "Kettlebellschwingen")
  stations = List.filled_by(count, index => "{name} #{index}")
  var gym = started("groups {groups.join(",")}\ncircuit {stations.join(",")}\n work 1m")
  gym.terminal.resize((columns, rows))

  var seen = ""
  for _ in 0..count {
    screen = gym.screen()
    left = seconds.format(gym.state.session.countdown())
    expect screen.contains("▀")
      or screen.contains("██ ")
      or screen.lines().any(line => line.trim() == left)
    seen += without_spaces(screen)
    gym.wait(3s)
  }

  for index, group in groups {
    move = "{group}: {stations[index]} → {stations[(index + 1) % count]}"
    expect seen.contains(without_spaces(move))
  }
}
