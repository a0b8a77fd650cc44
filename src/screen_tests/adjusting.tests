// Adding time with +, and taking it off with -.
import ./gym { open, started }

test "+ adds 15 seconds to work or a rest, at each press" {
  var gym = started("work 10s Run\nrest 5s")
  gym.press_at(1500ms, "+")
  gym.press_at(1700ms, "+")
  expect gym.shows_large("0:39") and gym.shows("0:44 to go")
  gym.press_at(41500ms, "+")
  gym.wait(1m)
  expect gym.has_recorded("Run 0:10 0:40 added 0:30 0:40 Rest 0:05 0:20 added 0:15")
  expect gym.has_recorded("Work 0:40 + rest 0:20 + paused 0:00 = 1:00 elapsed")
}

test "+ works while paused, and not before the start or after the end" {
  var gym = open("work 10s Run")
  gym.press("+  +")
  expect gym.shows("PAUSED") and gym.shows_large("0:25")
  gym.press(" ")
  gym.press_at(25s, "+")
  expect gym.shows("FINISHED") and gym.has_recorded("Run 0:10 0:25 added 0:15")
}

test "a rest gains only what Enter leaves of the written length" {
  var gym = started("work up to 10s Run\nwork up to 10s Row\nrest 5s")
  gym.press_at(1500ms, "+")
  gym.press_at(4500ms, "\r")
  gym.press_at(5500ms, "+")
  gym.press_at(17500ms, "\r")
  gym.press_at(18500ms, "+")
  gym.wait(1m)
  expect gym.has_recorded("Run up to 0:10 0:04 added 0:15 0:04 Row up to 0:10 0:13 added 0:15")
  expect gym.has_recorded("Rest 0:05 0:26 gained 0:06; added 0:15")
}

test "- takes 15 seconds off" {
  var gym = started("work 40s Run\nrest 5s")
  gym.press_at(1500ms, "-")
  expect gym.shows_large("0:24") and gym.shows("0:29 to go")
  gym.wait(1m)
  expect gym.has_recorded("Run 0:40 0:25 shortened 0:15")
  expect gym.has_recorded("Work 0:25 + rest 0:05 + paused 0:00 = 0:30 elapsed")
}

test "- takes back a +, and the record has only the net change" {
  var gym = started("work 10s Run\nrest 10s")
  gym.press_at(1500ms, "+")
  gym.press_at(2500ms, "-")
  expect gym.shows_large("0:08")
  gym.press_at(11500ms, "+")
  gym.press_at(11700ms, "+")
  gym.press_at(12500ms, "-")
  expect gym.shows_large("0:23")
  gym.wait(1m)
  expect gym.has_recorded("Run 0:10 0:10 0:10 Rest 0:10 0:25 added 0:15")
}

test "- leaves three seconds, and carries nothing over to the next period" {
  var gym = started("work 10s Run\nwork 10s Row")
  for (time, left) in [(2500ms, "0:03"), (2700ms, "0:03"), (3500ms, "0:02"), (5500ms, "0:03")] {
    gym.press_at(time, "-")
    expect gym.shows_large(left) and gym.has_red_digits()
  }

  gym.press_at(6500ms, "+")
  expect gym.shows_large("0:17")
  gym.wait(1m)
  expect gym.has_recorded("Run 0:10 0:05 shortened 0:05 0:05 Row 0:10 0:18 added 0:08")
}

test "- works while paused and with the list open, and not before the start or in a question" {
  var gym = open("groups Red, Blue\ncircuit Row, Ski\n work 40s")
  gym.press("- ")
  gym.press_at(1500ms, " ")
  gym.press_at(2500ms, "-")
  expect gym.shows_large("0:24") and gym.shows("PAUSED")
  gym.press("r")
  gym.press_at(3500ms, "-")
  expect gym.shows_large("0:09")
  gym.press_at(4500ms, "q-n")
  expect gym.shows_large("0:09")
  gym.press_at(5500ms, " ")
  gym.wait(1m)
  expect gym.has_recorded("0:40 0:10 0:04 Turn 1/2 Red: Row, Blue: Ski; shortened 0:30")
  expect gym.has_recorded("Work 0:50 + rest 0:00 + paused 0:04 = 0:54 elapsed")
}

test "- goes to a period that has only just begun, and does nothing after the end" {
  var gym = started("work 10s Run\nwork 40s Row")
  gym.now.steady += 10s
  gym.press("-")
  expect gym.shows("ROW") and gym.shows_large("0:25")
  gym.now.steady += 25s
  gym.press("--")
  expect gym.shows("FINISHED")
  expect gym.has_recorded("Run 0:10 0:10 0:10 Row 0:40 0:25 shortened 0:15")
}

test "seconds that are taken off work lapse" {
  var gym = started("work up to 40s Run\nwork 1m Row\nrest 5s")
  gym.press_at(1500ms, "-")
  gym.press_at(5500ms, "\r")
  gym.press_at(6500ms, "-")
  gym.press_at(8500ms, "s")
  gym.wait(1m)
  expect gym.has_recorded("Run up to 0:40 0:05 shortened 0:15 0:05 Row")
  expect gym.has_recorded("Row 1:00 0:03 shortened 0:15; cut 0:42 0:08 Rest 0:05 0:25 gained 0:20")
}

test "after - and then +, Enter still gives no more than what's left of the written length" {
  var gym = started("work up to 10s Run\nrest 5s")
  gym.press_at(2s, "-+\r")
  expect gym.shows("includes 0:08") and gym.shows_large("0:13")
}

test "- never makes a rest shorter than it was written" {
  var gym = started("rest 1m\nwork 5s Run")
  gym.press_at(1500ms, each("-", "+--"))
  expect gym.shows_large("0:59")
  gym.wait(2m)
  expect gym.has_recorded("Rest 1:00 1:00 1:00 Run")
}

test "- takes off what a rest gained, and no more" {
  var gym = started("work up to 25s Run\nrest 30s")
  gym.press_at(5s, "\r-")
  expect gym.shows_large("0:35")
  gym.press("--")
  expect gym.shows_large("0:30")
  gym.wait(1m)
  expect gym.has_recorded("Rest 0:30 0:30 gained 0:20; shortened 0:20")
}

test "a rest that's past its written length still keeps its warning" {
  var gym = started("rest 5s")
  gym.press("+")
  gym.press_at(10s, "-")
  expect gym.shows_large("0:03")
  gym.wait(1m)
  expect gym.has_recorded("Rest 0:05 0:13 added 0:08")
}

test "a rest doesn't say that it includes gained seconds that were taken off" {
  var gym = started("work up to 25s Run\nrest 30s")
  gym.press_at(5s, "\r+")
  expect gym.shows("includes 0:20")
  gym.press("--")
  expect gym.shows("includes 0:05")
  gym.press("-")
  expect not gym.shows("includes")
}
