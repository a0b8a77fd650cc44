// Lines that a coach may mean one way and the clock reads another, as README.md's limits say.
import ./gym { open }

test "m is minutes, a spaced # begins a comment, and a number is one group's name" {
  var gym = open("groups 4\ncircuit Bike # 1, Bike # 2\n work 400m Run\nrest 1.30m")
  expect gym.kept() == "Run Rest" and gym.places(["4"]) == ["Bike"]
  expect gym.shows("6:40:00 Run Turn 1/1") and gym.shows("1:18 Rest")
}

test "every comma parts two names" {
  var gym = open("groups Red, Blue\ncircuit Row 1,000m, Ski\n work 10s")
  expect gym.shows("Turn 3/3") and gym.shows("Red: Row 1 Blue: 000m")
}

test "a change of length in brackets, or with an en dash, is just a name" {
  name = each("(+10s) Ski", "–10s Ski")
  var gym = open("ladder 2\n work 40s {name}")
  expect gym.shows("0:40 {name} Rung 1/2") and gym.shows("0:40 {name} Rung 2/2")
}
