// These tests run the view with no terminal.
import ./plan
import ./workout

const escape = "\x1b"

type Gym { state: App, terminal: ui.Session, now: Now }

// The program is opened at 18:00.
fn open(text: Str) -> Gym {
  Gym {
    state: App.new(plan.expand(workout.parse(text))),
    terminal: ui.Session.new((80, 24)),
    now: Now { wall: Moment.epoch() + 18h, steady: Clock.monotonic() },
  }
}

fn started(text: Str) -> Gym {
  var gym = open(text)
  gym.press(" ")
  gym
}

fn Gym.screen(edit self) -> Text {
  frame =
    @terminal.render((edit provider) => with ui.View = edit provider { show(edit @state, @now) })
  frame.text()
}

fn Gym.shows(edit self, text: Str) -> Bool { @screen().words().list().join(" ").contains(text) }

fn Gym.press(edit self, keys: Str) {
  @terminal.send_keys(keys)
  _ = @screen()
}

fn Gym.wait(edit self, time: Duration) {
  @now = Now { wall: @now.wall + time, steady: @now.steady + time }
  @terminal.advance(time)
  _ = @screen()
}

test "the plan is listed until Space starts it" {
  var gym = open("ladder 2\n work 20s +10s Burpees")
  gym.wait(1m)
  expect gym.shows("0:30 Burpees Rung 2/2") and gym.shows("0:50 to go")
  gym.press(" ")
  expect gym.shows("Rung 1/2 BURPEES") and gym.shows("████") and gym.shows("Next: Burpees, 0:30")
}

test "Space pauses and resumes" {
  var gym = started("work 30s\nrest 10s")
  gym.wait(10400ms)
  gym.press(" ")
  gym.wait(2m)
  expect gym.shows("PAUSED") and gym.shows("0:30 to go")
  gym.press(" ")
  gym.wait(5m)
  expect gym.shows("FINISHED") and gym.shows("Work 0:30 + rest 0:10 + paused 2:00 = 2:40 elapsed")
}

test "Enter ends capped work, and the rest says what it gained" {
  var gym = started("work up to 1m\nrest 20s")
  gym.wait(45s)
  gym.press("\r\r")
  expect gym.shows("REST includes 0:15 for finishing early") and gym.shows("0:35 to go")
}

test "an Enter that's a moment too late doesn't end the next period" {
  var gym = started("work up to 10s Row\nwork up to 10s Run")
  gym.now.steady += 10s
  gym.press("\r")
  expect gym.shows("RUN")
}

test "uneven refreshes and a change to the computer's clock don't move the countdown" {
  var gym = started("work 10m")
  gym.now.wall += 1h
  for _ in 0..100 { gym.wait(730ms) }
  expect gym.state.session.elapsed == 73
}

test "Ctrl-Z pauses" {
  var gym = started("work 10m")
  gym.press("\x1a")
  expect gym.shows("PAUSED")
}

test "q asks before it ends a class" {
  var gym = started("work 10m")
  gym.press("q{each("n", escape)}")
  gym.press("y")
  expect not gym.terminal.has_quit()
  gym.press("qy")
  expect gym.terminal.has_quit()
}

test "each group is told where it is and where it goes next" {
  var gym = started("""
    groups Red, Blue, Gold
    work 10s Jog
    circuit Rower, Bike
      work 10s
      rest 5s
    work 10s Stretch
    """)
  expect gym.shows("Red: together → Rower Blue: together → Bike Gold: together → wait")
  gym.wait(each(10s, 20s))
  expect gym.shows("Red: Rower → Bike Blue: Bike → wait Gold: wait → Rower")
  gym.wait(30s)
  expect gym.shows("Red: wait → together Blue: Rower → together Gold: Bike → together")
  gym.wait(15s)
  expect not gym.shows("Red")
}

test "nobody is sent on during a rest between two sets at one station" {
  var gym = started("circuit Rower, Bike\n rounds 2\n  work 10s\n  rest 10s")
  gym.wait(10s)
  expect gym.shows("Everyone: Rower (stay)")
  gym.wait(20s)
  expect gym.shows("Everyone: Rower → Bike")
}

test "a rest at the start of a turn points to that turn's station" {
  var gym = started("circuit Rower, Bike, Mat\n rest 10s\n work 10s")
  gym.wait(20s)
  expect gym.shows("Everyone: Rower → Bike")
}
