fn ready(text: Str) -> Session { Session.new(plan.expand(workout.parse(text))) }

fn started(text: Str) -> Session {
  var session = ready(text)
  session.start()
  session
}

fn Session.wait(edit self, count: Int) {
  for _ in 0..count { @tick() }
}

fn Session.spent(self) -> List<Int> { @done.map(entry => Int(entry.spent)) }

test "each period runs for its length, and then the next begins" {
  var session = started("work 30s\nrest 10s")
  session.wait(29)
  expect session.countdown() == 1 and session.time_left() == 11
  session.wait(1)
  expect session.countdown() == 10 and session.current?.kind == :rest
  session.wait(10)
  expect session.is_over() and session.spent() == [30, 10]
}

test "time before the start and after the end isn't counted" {
  var session = ready("work 30s")
  session.wait(5)
  session.start()
  session.wait(100)
  session.start()
  expect session.elapsed == 30 and session.is_over()
}

test "a pause holds the countdown, and is counted apart" {
  var session = started("work 30s\nrest 10s")
  session.wait(34)
  session.set_paused(true)
  session.wait(60)
  expect session.countdown() == 6
  session.set_paused(false)
  session.wait(1)
  expect session.totals() == Totals { work: 30, rest: 5, paused: 60 } and session.elapsed == 95
}
