// Ending work before its time, with Enter or s.
import ./gym { started }

test "Enter ends capped work, and the rest says what it gained" {
  var gym = started("work up to 1m\nrest 20s")
  gym.wait(45s)
  gym.press("\r\r")
  expect gym.shows("REST includes 0:15 for finishing early") and gym.shows("0:35 to go")
}

test "a second Enter doesn't throw away the next exercise" {
  var gym = started("work up to 20s Run\nwork up to 20s Row\nrest 5s")
  for time in [2200ms, 2400ms, 3500ms] {
    gym.press_at(time, "\r")
    expect gym.shows("ROW")
  }

  gym.press_at(4500ms, "\r")
  gym.wait(1m)
  expect gym.has_recorded("Run up to 0:20 0:02 0:02 Row up to 0:20 0:02")
  expect gym.has_recorded("Rest 0:05 0:41 gained 0:36")
}

test "a late Enter does nothing, then or later, and a pause doesn't count toward the wait" {
  var gym = started("work up to 3s Run\nwork up to 20s Row\nrest 5s")
  gym.press_at(3300ms, "\r")
  gym.press_at(3500ms, " ")
  gym.press_at(7500ms, "\r")
  gym.press_at(8500ms, " ")
  gym.wait(1m)
  expect gym.has_recorded("Run up to 0:03 0:03 0:03 Row up to 0:20 0:20 0:05 0:28 Rest 0:05 0:05")
  expect gym.has_recorded("Work 0:23 + rest 0:05 + paused 0:05 = 0:33 elapsed")
}

test "an Enter or an s that's a moment too late doesn't end the next period" {
  var gym = started("work up to 10s Row\nwork up to 10s Run")
  gym.now.steady += each(10s, 13s)
  gym.press(each("\r", "s"))
  expect gym.shows("RUN")
}

test "s cuts work after its first two seconds, and what's owed to the rest stays owed" {
  var gym = started("work up to 10s Run\nwork 1m Row\nwork 20s Ski\nrest 5s")
  gym.press_at(3500ms, "\r")
  for time in [4500ms, 8500ms, 8700ms, 31500ms] { gym.press_at(time, "s") }
  gym.wait(1m)
  expect gym.has_recorded(
    "Row 1:00 0:05 cut 0:55 0:08 Ski 0:20 0:20 0:28 Rest 0:05 0:12 gained 0:07"
  )
  expect gym.has_recorded("Work 0:28 + rest 0:12 + paused 0:00 = 0:40 elapsed")
}

test "s works while paused, and gives the rest nothing even from capped work" {
  var gym = started("work up to 10s Run\nrest 5s")
  gym.press_at(2500ms, " +s")
  expect gym.shows("REST PAUSED") and gym.shows("0:05 to go")
  expect gym.has_recorded("Run up to 0:10 0:02 added 0:15; cut 0:23")
}
