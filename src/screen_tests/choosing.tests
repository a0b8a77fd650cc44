// The list of optional rounds, and the marks that the coach makes in it.
import ./gym { down, escape, open, started, up }
import ./workouts { nested_bike, opening_circuit, optional_row }

// The list

test "r lists the optional rounds in written order, until Escape or r" {
  var gym = open(nested_bike)
  gym.finish_in(7m + 30s)
  gym.press("r")
  expect gym.shows(
    "> Round 1/1 Row 4:00 kept Round 1/1 Ski 5:00 kept Round 1/1 · Round 1/1 Bike 3:00 dropped"
  )
  gym.press(each("r", escape))
  expect gym.shows("Bike (dropped)") and gym.picked() == ""
}

test "the list says if no optional rounds are ahead, and goes when the class ends" {
  var gym = started(each("work 5s", "rounds 1 (optional)\n work 5s"))
  gym.press("r{down}{up}")
  expect gym.shows("No optional rounds")
  gym.press_at(5s, each("", "r"))
  expect gym.shows("FINISHED") and not gym.shows("rounds")
}

test "the arrows move the pick and scroll, and stop at the ends" {
  var gym = open("work 1m\nladder 50 (optional)\n work 1s +1s Row")
  gym.press("r{each("", " ")}{up}{down}")
  expect gym.picked() == "Rung 2/50 Row 0:02 kept" and not gym.shows("Rung 50/50")
  gym.press("{down.repeat(60)}{up}")
  expect gym.picked() == "Rung 49/50 Row 0:49 kept" and not gym.shows("Rung 2/50")
  gym.press("rr")
  expect gym.picked() == "Rung 1/50 Row 0:01 kept"
}

test "the arrows scroll the plan again once the list is closed" {
  var gym = open("rounds 50 (optional)\n work 10s")
  gym.press("rr{down}")
  expect not gym.shows("Round 1/50") and gym.shows("Round 2/50")
}

test "the pick stays on its round, until that leaves the list" {
  var gym = started("work 5s Jog\nrounds 4 (optional)\n work 5s Row")
  gym.press("r{down}")
  gym.wait(5s)
  expect gym.shows("Optional rounds > Round 2/4")
  gym.wait(5s)
  expect gym.shows("Optional rounds Round 3/4") and gym.picked() == ""
  gym.press(each(up, down))
  expect gym.picked() == "Round 3/4 Row 0:05 kept"
}

test "Space, Enter, + and s work while the list is open" {
  var gym = open("work up to 10s Run\n{optional_row}")
  gym.press("r ")
  gym.press_at(2s, "\r+")
  gym.press_at(4s, "s ")
  expect gym.shows("ROW PAUSED") and gym.shows("No optional rounds")
  expect gym.has_recorded("Run up to 0:10 0:02 0:02 Jog 3:00 0:02 added 0:15; cut 3:13")
}

// Marking a round to drop

test "d drops the picked round as the class runs, on the smallest screen" {
  var gym = started("work 5s Jog\nrounds 3 (optional)\n work 5s Row")
  gym.terminal.resize((40, 6))
  gym.press_at(1500ms, "r")
  expect gym.picked() == "Round 1/3 Row 0:05 kept"
    and gym.shows("JOG")
    and gym.shows_countdown("0:04")
  gym.press_at(5500ms, "d")
  expect not gym.shows("Round 1/3") and not gym.shows("dropped")
  gym.press_at(6500ms, down)
  gym.press_at(7500ms, "d")
  expect gym.picked() == "Round 2/3 Row 0:05 drop dropped" and gym.shows("1 optional round dropped")
  gym.wait(1m)
  expect gym.has_recorded("0:05 Round 1/3 Row 0:05 - Round 2/3 dropped by coach 0:10 Row 0:05 0:05")
  expect gym.has_recorded("= 0:15 elapsed")
}

test "a d that's a moment too late drops nothing" {
  var gym = started("work 5s Jog\nrounds 3 (optional)\n work 5s Row")
  gym.press("r")
  gym.now.steady += 5s
  gym.press("d")
  expect gym.shows("Round 1/3 ROW") and gym.shows("0:15 to go")
}

const optional_jog = "groups Red, Blue\nrounds 1 (optional)\n work 1m Jog"

test "a class with everything marked to drop says so, and waits until it's unmarked" {
  var gym = open(optional_jog)
  gym.terminal.resize(each((80, 24), (40, 6)))
  gym.press("{each("", "f18:30\r")}rdr ")
  expect gym.shows("nothing is left to run") and gym.state.start is none
  gym.press("ru ")
  expect gym.shows("JOG")
}

test "a marked round is the coach's doing even inside a trimmed one, and they count as one" {
  var gym = open(nested_bike)
  gym.finish_in(5m + 30s)
  gym.press("r{down}{down}d ")
  expect gym.shows("1 optional round dropped")
  gym.wait(10m)
  expect gym.has_recorded("Round 1/1 dropped Bike 3:00 - Round 1/1 · Round 1/1 dropped by coach")
}

test "two rounds with the same periods each have their own mark" {
  var gym = open("rounds 1 (optional)\n ladder 1 (optional)\n  work 1m Row\nwork 1m")
  gym.press("rd{down}u")
  expect gym.shows("Round 1/1 Row 1:00 drop dropped > Round 1/1 · Rung 1/1 Row 1:00 dropped")
  gym.press("d")
  expect gym.shows("1 optional round dropped")
  gym.press("{up}u")
  expect gym.shows("> Round 1/1 Row 1:00 dropped Round 1/1 · Rung 1/1 Row 1:00 drop dropped")
}

test "the stations follow a mark, and come first in the record's note" {
  var gym = open("{optional_jog}\n{opening_circuit}")
  gym.press("rdr")
  expect gym.shows("Jog (dropped)") and gym.shows("Red: Row Blue: Ski")
  gym.press(" ")
  gym.press_at(1500ms, "+")
  gym.press_at(3500ms, "s")
  expect gym.has_recorded("0:10 0:03 Turn 1/2 Red: Row, Blue: Ski; added 0:15; cut 0:22")
}

// Preferring a round

test "preferred rounds are kept first, in written order" {
  var gym =
    open("rounds 1 (optional)\n work 4m Row\nrounds 1 (optional)\n work 4m Ski\nwork 1m Stretch")
  gym.finish_in(6m + 30s)
  gym.press("r")
  expect gym.shows("Row 4:00 kept") and gym.shows("Ski 4:00 dropped")
  gym.press("{down}p")
  expect gym.shows("Row 4:00 dropped") and gym.shows("Ski 4:00 preferred kept")
  gym.press("{up}p")
  expect gym.shows("Row 4:00 preferred kept") and gym.shows("Ski 4:00 preferred dropped")
  gym.press("d")
  expect gym.shows("Row 4:00 drop dropped") and gym.shows("Ski 4:00 preferred kept")
  gym.press("f\r")
  expect gym.kept() == "Ski Stretch"
  expect gym.shows("5:00 to go") and gym.shows("1 optional round dropped")
  gym.press(" ")
  expect gym.has_recorded("Notes Row 4:00 - Round 1/1 dropped by coach")
}

test "a preferred round is kept with the round around it, or neither is on its account" {
  (time, kept) = each((7m + 30s, "Ski Bike Stretch"), (5m + 30s, "Row Stretch"))
  var gym = open(nested_bike)
  gym.finish_in(time)
  gym.press("r{down}{down}p")
  expect gym.kept() == kept
}

test "a round that's marked to drop takes a preferred one with it" {
  var gym = open(nested_bike)
  gym.press("r{down}{down}p{up}d")
  expect gym.kept() == "Row Stretch"
}

test "a preferred round that goes with a marked one keeps nothing around that" {
  var gym = open(nested_bike.replace("work 3m Bike", "rounds 1 (optional)\n      work 3m Bike"))
  gym.finish_in(5m + 30s)
  gym.press("r{down}{down}d{down}p")
  expect gym.kept() == "Row Stretch"
}

const hollow_finisher = """
  work 1m Jog
  rounds 1 (optional)
    work 4m Row
  rounds 1 (optional)
    rounds 3 (optional)
      work 1m Finisher
  """

test "preferring a round that holds only optional rounds keeps those, and marks none of them" {
  var gym = open(hollow_finisher)
  gym.finish_in(5m + 30s)
  gym.press("r{down}p")
  expect gym.kept() == "Jog Finisher Finisher Finisher" and gym.shows("4:00 to go")
  expect gym.shows("Row 4:00 dropped > Round 1/1 Finisher 3:00 preferred kept")
  expect gym.screen().count("Finisher  1:00") == 3 and gym.screen().count("preferred") == 1
  gym.press("{down}d")
  expect gym.kept() == "Jog Finisher Finisher" and gym.shows("3:00 to go")
  gym.press("u{up}u")
  expect gym.kept() == "Jog Row" and gym.shows("5:00 to go")
}

// README.md lists this among its limits.
test "the count has the rounds inside a trimmed one that holds nothing else" {
  var gym = open(hollow_finisher)
  gym.finish_in(5m + 30s)
  expect gym.kept() == "Jog Row" and gym.shows("3 optional rounds dropped")
  gym.press("r{down}d")
  expect gym.kept() == "Jog Row" and gym.shows("1 optional round dropped")
}

test "a preferred round with a period of its own doesn't prefer those inside it" {
  // Ski would have been kept anyway, and Bike inside it still gives way to Row.
  var gym = open(nested_bike)
  gym.finish_in(7m + 30s)
  gym.press(each("", "r{down}p"))
  expect gym.kept() == "Row Ski Stretch"

  // Set up is kept for its mark, and the finishers beside it still give way to Row.
  gym = open(hollow_finisher.replace("  rounds 3", "  work 30s Set up\n  rounds 3"))
  gym.finish_in(5m + 45s)
  gym.press("r{down}p")
  expect gym.kept() == "Jog Row Set up" and gym.shows("5:30 to go")
}

test "a preference is passed on again, and lasts after the outer round has begun" {
  var gym = open("""
    rounds 1 (optional)
      rounds 2 (optional)
        rounds 1 (optional)
          work 1m Finisher
          rounds 1 (optional)
            work 1m Extra
    """)
  gym.finish_in(2m + 30s)
  gym.press("rp ")
  gym.wait(30s)
  expect gym.kept() == "Finisher Finisher"
}
