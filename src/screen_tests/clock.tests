// Starting and pausing a class, and keeping its time.
import ./gym { open, started }

test "the plan is listed until Space starts it" {
  var gym = open("ladder 2\n work 20s +10s Burpees")
  gym.wait(1m)
  expect gym.shows("0:30 Burpees Rung 2/2") and gym.shows("0:50 to go")
  gym.press(" ")
  expect gym.shows("Rung 1/2 BURPEES") and gym.shows("████") and gym.shows("Next: Burpees, 0:30")
}

test "the large digits count each period down, and then show the time elapsed" {
  var gym = started("work up to 1m\nrest 20s")
  gym.wait(45s)
  expect gym.shows_large("0:15")
  gym.press("\r ")
  gym.wait(7s)
  expect gym.shows_large("0:35")
  gym.press(" ")
  gym.wait(31s)
  expect gym.shows_large("0:04") and not gym.has_red_digits()
  gym.wait(1s)
  expect gym.shows_large("0:03") and gym.has_red_digits()
  gym.wait(1m)
  expect gym.shows_large("1:27")
}

test "the digits are red for the last seconds, yellow in a pause and cyan in a rest" {
  var gym = started("work 5s Run\nrest 5s")
  gym.wait(2500ms)
  expect gym.color_of("█") == :red
  gym.press(" ")
  expect gym.color_of("█") == :yellow
  gym.press(" ")
  expect gym.color_of("█") == :red
  gym.wait(3700ms)
  expect gym.color_of("█") == :cyan
}

test "Space pauses and resumes" {
  var gym = started("work 30s\nrest 10s")
  gym.wait(10400ms)
  gym.press(" ")
  gym.wait(2m)
  expect gym.shows("PAUSED") and gym.shows("0:30 to go")
  gym.press(" ")
  gym.wait(5m)
  expect gym.shows("FINISHED") and gym.shows("Work 0:30 + rest 0:10 + paused 2:00 = 2:40 elapsed")
}

test "Ctrl-Z pauses, and never resumes" {
  var gym = started("work 10m")
  gym.press(each("\x1a", " \x1a"))
  expect gym.shows("PAUSED")
}

test "uneven refreshes and a change to the computer's clock don't move the countdown" {
  var gym = started("work 10m")
  gym.now.wall += 1h
  for _ in 0..100 { gym.wait(730ms) }
  expect gym.state.session.elapsed == 73
}

test "any keys, on a screen of any size, lose no second" (
  choices: List<u8>,
  columns: u8,
  rows: u8,
) {
  var gym =
    started("groups A, B, C\nrounds 3 (optional)\n circuit X, Y\n  work up to 9s\n  rest 3s")
  gym.press("f18:01\r")
  gym.terminal.resize((Int(columns), Int(rows)))
  for step, choice in choices.first_items(20) {
    events = gym.terminal.active_events()
    gym.terminal.send_event(events[choice % events.size])
    gym.wait(3500ms)
    if gym.state.session.is_over() or gym.terminal.has_quit() { return }
    expect gym.state.session.elapsed == (step + 1) * 7 / 2
  }
}
