import ./helpers { plan_of }
import ./totals { Totals }

fn ready(text: Str) -> Session { Session.new(plan_of(text)) }

fn started(text: Str) -> Session {
  var session = ready(text)
  session.start()
  session
}

fn Session.wait(edit self, count: Int) {
  for _ in 0..count { @tick() }
}

fn Session.spent(self) -> List<Int> { @done.map(entry => Int(entry.spent)) }

test "each period runs for its length, and then the next begins" {
  var session = started("work 30s\nrest 10s")
  session.wait(29)
  expect session.countdown() == 1 and session.time_left() == 11
  session.wait(1)
  expect session.countdown() == 10 and session.current?.kind == :rest
  session.wait(10)
  expect session.is_over() and session.spent() == [30, 10]
}

test "time before the start and after the end isn't counted" {
  var session = ready("work 30s")
  session.wait(5)
  session.start()
  session.wait(100)
  session.start()
  expect session.elapsed == 30 and session.is_over()
}

test "a pause holds the countdown, and is counted apart" {
  var session = started("work 30s\nrest 10s")
  session.wait(34)
  session.set_paused(true)
  session.wait(60)
  expect session.countdown() == 6
  session.set_paused(false)
  session.wait(1)
  expect Totals.of(session) == Totals { work: 30, rest: 5, paused: 60 } and session.elapsed == 95
}

test "work that ends on a key gives its unused seconds to the following rest" {
  var session = started("work up to 1m\nrest 20s\nrest 5s")
  session.wait(45)
  session.end_early(none)
  expect session.countdown() == 35 and session.time_left() == 40
  session.wait(40)
  expect session.spent() == [45, 35, 5]
}

test "with no key, that work ends at its cap" {
  var session = started("work up to 1m\nrest 20s")
  session.wait(80)
  expect session.spent() == [60, 20]
}

test "unused seconds wait through more work for the next rest" {
  var session = started("work up to 30s\nwork up to 30s\nwork 10s\nrest 20s")
  for _ in 0..2 {
    session.wait(25)
    session.end_early(none)
  }

  expect session.time_left() == 40
  session.wait(40)
  expect session.spent() == [25, 25, 10, 30]
}

test "with no rest to come, the workout ends sooner" {
  var session = started("work up to 30s\nwork 10s")
  session.wait(2)
  session.end_early(none)
  expect session.time_left() == 10
}

test "work of up to two seconds always runs in full" {
  (cap, spent) = each((1, 1), (2, 2), (3, 2))
  var session = started("work up to {cap}s")
  while not session.is_over() {
    session.end_early(none)
    session.tick()
  }

  expect session.spent() == [spent]
}

test "the key doesn't end a rest, or work of a fixed length" {
  var session = started(each("work 30s", "rest 30s"))
  session.wait(2)
  session.end_early(none)
  expect session.countdown() == 28
}

type Few = Int where 1 <= it <= 3
type Optional = Int where 0 <= it <= 2
type Budget = Int where -5 <= it <= 100
type Line = work(Few) | capped(Few) | rest(Few) | open(Few, Optional) | hollow(Few) | close

type Step =
  | wait(Few)
  | pause(Few)
  | key(Budget?)
  | trim(Budget)
  | add(Budget?)
  | take_off(Budget?)
  | cut(Budget?)
  | mark(u8, Mark?, Budget?)

// Writes a workout of ladders within ladders. Each block begins with work, so that none is empty.
// In a hollow one, that's in an optional round too. Capped work has two seconds more, in which the
// key does nothing.
fn workout_text(lines: [Line]) -> Text {
  var text = "work up to 5s", depth = 0
  for line in lines.first_items(12) {
    margin = "\n{" ".repeat(depth)}"
    match line {
      :work(length) => text += "{margin}work {length}s"
      :capped(length) => text += "{margin}work up to {length + 2}s"
      :rest(length) => text += "{margin}rest {length}s"
      :open(count, optional) if depth < 3 => {
        note = if optional == 0 { "" } else { "(last {min(count, optional)} optional)" }
        text += "{margin}ladder {count} {note}{margin} work 1s +1s"
        depth += 1
      }
      :hollow(count) if depth < 3 => {
        text += "{margin}rounds {count} (optional){margin} rounds 1 (optional){margin}  work 2s"
        depth += 1
      }
      :open(_, _) | :hollow(_) | :close => depth = max(depth - 1, 0)
    }
  }

  text
}

fn Session.mark_any(edit self, choice: u8, mark: Mark?, budget: Int?) {
  first = @first_round_ahead()
  count = @plan.optional_rounds.size - first
  if count > 0 { @set_mark(first + choice % count, mark, budget) }
}

fn played(text: Str, steps: [Step]) -> Session {
  var session = started(text)
  for step in steps {
    match step {
      :wait(count) => session.wait(count)
      :pause(count) => {
        session.set_paused(true)
        session.wait(count)
        session.set_paused(false)
      }
      :key(budget) => session.end_early(budget)
      :trim(budget) => session.trim_to(budget)
      :add(budget) => session.add_time(budget)
      :take_off(budget) => session.take_time_off(budget)
      :cut(budget) => session.cut(budget)
      :mark(choice, mark, budget) => session.mark_any(choice, mark, budget)
    }
  }

  session
}

// Measures the time that's left by running the session out.
fn run_out(take session: Session) -> Int {
  var count = 0
  while not session.is_over() {
    session.tick()
    count += 1
  }

  count
}

test "the time that's taken off matches a slow model" (lines: List<Line>, steps: List<Step>) {
  var session = played(workout_text([Line.rest(3)] + lines), steps.first_items(8))
  entry = session.current else return
  var left = session.countdown()
  for _ in 0..15 {
    if left > 3 and (entry.kind is :work or entry.spent + left > entry.length) { left -= 1 }
  }

  session.trim_to(none)
  afterward = run_out(session) - session.countdown()
  session.take_time_off(none)
  expect session.countdown() == left and session.current?.index == entry.index
  expect run_out(session) == left + afterward
}
