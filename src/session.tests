fn ready(text: Str) -> Session { Session.new(plan.expand(workout.parse(text))) }

fn started(text: Str) -> Session {
  var session = ready(text)
  session.start()
  session
}

fn Session.wait(edit self, count: Int) {
  for _ in 0..count { @tick() }
}

fn Session.spent(self) -> List<Int> { @done.map(entry => Int(entry.spent)) }

test "each period runs for its length, and then the next begins" {
  var session = started("work 30s\nrest 10s")
  session.wait(29)
  expect session.countdown() == 1 and session.time_left() == 11
  session.wait(1)
  expect session.countdown() == 10 and session.current?.kind == :rest
  session.wait(10)
  expect session.is_over() and session.spent() == [30, 10]
}

test "time before the start and after the end isn't counted" {
  var session = ready("work 30s")
  session.wait(5)
  session.start()
  session.wait(100)
  session.start()
  expect session.elapsed == 30 and session.is_over()
}

test "a pause holds the countdown, and is counted apart" {
  var session = started("work 30s\nrest 10s")
  session.wait(34)
  session.set_paused(true)
  session.wait(60)
  expect session.countdown() == 6
  session.set_paused(false)
  session.wait(1)
  expect session.totals() == Totals { work: 30, rest: 5, paused: 60 } and session.elapsed == 95
}

test "work that ends on a key gives its unused seconds to the following rest" {
  var session = started("work up to 1m\nrest 20s\nrest 5s")
  session.wait(45)
  session.end_early()
  expect session.countdown() == 35 and session.time_left() == 40
  session.wait(40)
  expect session.spent() == [45, 35, 5]
}

test "with no key, that work ends at its cap" {
  var session = started("work up to 1m\nrest 20s")
  session.wait(80)
  expect session.spent() == [60, 20]
}

test "unused seconds wait through more work for the next rest" {
  var session = started("work up to 30s\nwork up to 30s\nwork 10s\nrest 20s")
  for _ in 0..2 {
    session.wait(25)
    session.end_early()
  }

  expect session.time_left() == 40
  session.wait(40)
  expect session.spent() == [25, 25, 10, 30]
}

test "with no rest to come, the workout ends sooner" {
  var session = started("work up to 30s\nwork 10s")
  session.end_early()
  expect session.time_left() == 10
}

test "the key doesn't end a rest, or work of a fixed length" {
  var session = started(each("work 30s", "rest 30s"))
  session.end_early()
  expect session.countdown() == 30
}
