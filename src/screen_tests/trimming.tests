// Rounds that are dropped to meet a finishing time, and what brings them back.
import ./gym { open, started }
import ./workouts { five_rounds, optional_row }

test "a finishing time drops rounds, and more go while the class waits to start" {
  var gym = open(five_rounds)
  gym.press("f18:04\r")
  expect gym.shows("Finish by 18:04 · 1 optional round dropped · 0:00 to spare")
  expect gym.shows("Squats Round 4/5") and gym.shows("Squats (dropped) Round 5/5")
  gym.wait(500ms)
  expect gym.shows("2 optional rounds dropped · 0:59 to spare")
  gym.wait(149500ms)
  expect gym.shows("3 optional rounds dropped · will end 0:30 late")
}

test "a class that fits exactly loses nothing as it runs" {
  var gym = started(five_rounds)
  gym.press("f18:05\r")
  for _ in 0..42 { gym.wait(7300ms) }
  expect gym.shows("= 5:00 elapsed")
}

test "a class with every round dropped doesn't start" {
  var gym = open("rounds 1 (optional)\n work 5m")
  gym.press("f18:01\r ")
  expect gym.shows("nothing is left to run") and gym.state.start is none
}

test "a pause costs rounds, and clearing the finishing time brings them back" {
  var gym = started(five_rounds)
  gym.press("f18:05\r ")
  gym.wait(90s)
  expect gym.shows("2 optional rounds dropped") and gym.shows("3:00 to go")
  gym.press("f\r")
  expect not gym.shows("Finish by") and gym.shows("5:00 to go")
}

test "added time drops a round as soon as it no longer fits" {
  var gym = open(optional_row)
  gym.finish_in(8m + 20s)
  gym.press(" +")
  expect gym.shows("Next: Row") and gym.shows("8:15 to go")
  gym.press("+")
  expect gym.shows("Next: Stretch") and gym.shows("4:30 to go")
}

test "setting the computer's clock moves the finishing time, and not the countdown" {
  var gym = started(five_rounds)
  gym.press("f18:05\r")
  gym.now.wall += 1h
  gym.wait(1s)
  expect gym.shows("3 optional rounds dropped · will end 57:00 late") and gym.shows_large("0:39")
  gym.now.wall -= 1h
  gym.wait(1s)
  expect gym.shows("0 optional rounds dropped · 0:00 to spare") and gym.shows_large("0:38")
}

test "finishing early brings back the next round, if no rest takes the time" {
  var gym = started("rounds 2 (last 1 optional)\n work up to 2m")
  gym.press("f18:03\r")
  gym.wait(1m)
  expect gym.shows("Last one!")
  gym.press("\r")
  expect gym.shows("Round 2/2") and gym.shows("0:00 to spare")
}

test "finishing early brings back no round that there's still no time for" {
  var gym = started("rounds 2 (last 1 optional)\n work up to 2m")
  gym.press("f18:03\r")
  gym.wait(61s)
  gym.press("\r")
  expect gym.shows("FINISHED")
}

test "a cut brings back the very next round" {
  var gym = open(optional_row)
  gym.finish_in(6m + 30s)
  gym.press(" ")
  expect gym.shows("Next: Stretch")
  gym.press_at(2500ms, "s")
  expect gym.shows("ROW") and gym.shows("5:00 to go")
}

test "- brings a round back as soon as it fits" {
  var gym = open(optional_row)
  gym.finish_in(7m + 40s)
  gym.press(" ")
  gym.press_at(1500ms, "-")
  expect gym.shows("Next: Stretch") and gym.shows("1 optional round dropped")
  gym.press_at(2500ms, "-")
  expect gym.shows("Next: Row") and gym.shows("7:28 to go") and gym.shows("0:10 to spare")
}
