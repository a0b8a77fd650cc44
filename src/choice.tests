// The helpers that build and play a session are in session.tests.

test "a round that has begun is finished, with its rest, however little time there is" {
  var session = started("rounds 3 (optional)\n work 30s\n rest 10s\nrest 1m")
  session.wait(40)
  session.trim_to(0)
  session.wait(1000)
  expect session.spent() == [30, 10, 30, 10, 60]
}

test "a dropped round can come back until the class has passed it" {
  var session = started("rounds 2\n work 10s\n rounds 1 (optional)\n  work 5s")
  session.trim_to(20)
  session.wait(10)
  session.trim_to(each(none, some(15)))
  session.wait(1000)
  expect session.spent() == [10, 10, 5]
}

test "seconds that are owed to a rest aren't spent on an optional round" {
  var session = started("work up to 32s\nwork 10s\nrest 10s\nrounds 1 (optional)\n work 20s")
  session.wait(2)
  session.end_early(none)
  session.trim_to(50)
  session.wait(1000)
  expect session.spent() == [2, 10, 40]
}

test "unused seconds aren't set aside for a rest that's dropped" {
  text = "work up to 32s\nwork 10s\nrounds 1 (optional)\n work 5s\nrounds 1 (optional)\n rest 10s"
  var session = started(text)
  session.wait(2)
  session.end_early(none)
  session.trim_to(each(15, 54))
  session.wait(1000)
  expect session.spent() == [2, 10, 5]
}

test "an optional rung fits without the optional rest inside it" {
  lines: List<Line> = [:open(2, 0), :close, :open(3, 1), :open(1, 1), :rest(1)]
  var session = played(workout_text(lines), [:wait(2), :key(none)])
  session.trim_to(9)
  expect run_out(session) == 9
}

test "a class ends when it says, and on time if it can" (
  lines: List<Line>,
  steps: List<Step>,
  budget: Budget,
) {
  var session = played(workout_text(lines), steps)
  var required = copy session
  required.trim_to(-1)
  session.trim_to(budget)
  expect run_out(session) == session.time_left()
  expect run_out(session) <= max(budget, run_out(required))
}

fn is_part_of(inner: Span, outer: Span) -> Bool {
  inner.depth >= outer.depth and outer.start <= inner.start < outer.end
}

test "no round is dropped that there's time for" (
  lines: List<Line>,
  steps: List<Step>,
  budget: Budget,
) {
  var session = played(workout_text(lines), steps)
  session.trim_to(budget)
  rounds = session.plan.optional_rounds
  for round in session.dropped.rounds.filter(each => each.start >= session.next) {
    if session.marks.get(round) == :drop { continue }
    inner = rounds.filter(each => each != round and is_part_of(each, round))
    var restored = copy session
    others = session.dropped.rounds.filter(each => each != round)
    restored.dropped = Dropped.new(others + inner, session.plan.periods.size)
    expect run_out(restored) > budget
  }
}

// The session with all of the rounds that are ahead dropped, except these.
fn with_only(session: Session, kept: [Span]) -> Session {
  dropped = session.dropped.rounds.filter(round => round.start < session.next)
    + session.plan.optional_rounds.filter(
      round => round.start >= session.next and not kept.has(round)
    )
  Session { ..session, dropped: Dropped.new(dropped, session.plan.periods.size) }
}

// Says whether a round counts as preferred, by asking about the nearest optional round around it.
fn is_favored(session: Session, round: Span) -> Bool {
  if session.marks.get(round) is some(mark) { return mark is :prefer }
  rounds = session.plan.optional_rounds
  outer = rounds.last_where(each => each != round and is_part_of(round, each)) else return false
  inner = rounds.filter(each => each != outer and is_part_of(each, outer))
  for index in outer.start..outer.end {
    if not inner.any(each => each.start <= index < each.end) { return false }
  }

  is_favored(session, outer)
}

// A slow model of the trimming, which times each choice by running the class out.
fn trimmed_slowly(session: Session, budget: Int) -> Session {
  ahead = session.plan.optional_rounds.filter(round => round.start >= session.next)
  allowed = ahead.filter(round => {
    not ahead.any(outer => session.marks.get(outer) == :drop and is_part_of(round, outer))
  })

  var kept = List<Span>()
  for round in allowed.filter(each => is_favored(session, each)) {
    tried = kept + allowed.filter(outer => is_part_of(round, outer))
    if run_out(with_only(session, tried)) <= budget { kept = tried }
  }

  for round in allowed {
    if run_out(with_only(session, kept + [round])) <= budget { kept.push(round) }
  }

  with_only(session, kept)
}

// A generated workout can end with these, so that it has nested rounds to mark.
const nested_ending = """
  rounds 2 (optional)
    work 2s
    ladder 2 (optional)
      rounds 1 (optional)
        work 1s +2s
      rounds 1 (optional)
        rest 1s
  """

// This has rounds with no period of their own, one inside another, and a required round between.
const hollow_ending = """
  rounds 1 (optional)
    work 3s
  rounds 1 (optional)
    rounds 2
      rounds 1 (optional)
        rounds 1 (optional)
          work 2s
          rounds 1 (optional)
            rest 1s
        rounds 1 (optional)
          work 1s
  """

type Percent = Int where 0 <= it <= 100

test "the choice of rounds matches a slow model, and stays the same as the class runs" (
  lines: List<Line>,
  steps: List<Step>,
  marks: List<(u8, Mark)>,
  share: Percent,
) {
  ending = each(nested_ending, hollow_ending)
  var session = played("{workout_text(lines.first_items(4))}\n{ending}", steps.first_items(8))
  for (choice, mark) in marks.first_items(5) { session.mark_any(choice, mark, none) }
  session.trim_to(none)
  least = run_out(with_only(session, []))
  budget = least + (run_out(session) - least) * share / 100
  session.trim_to(budget)
  expected = trimmed_slowly(session, budget)
  for second in 1..=session.time_left() {
    expect session.dropped.covers == expected.dropped.covers and not session.is_over()
    session.tick()
    session.trim_to(budget - second)
  }

  expect session.is_over()
}

test "the one round that's preferred is never all lost if any of it would fit" (
  lines: List<Line>,
  choice: u8,
  budget: Budget,
) {
  var session = started("{workout_text(lines.first_items(4))}\n{hollow_ending}")
  session.mark_any(choice, :prefer, budget)
  wanted = session.marks.keys()[0]
  rounds = session.plan.optional_rounds
  for index in wanted.start..wanted.end {
    needed = rounds.filter(round => round.start <= index < round.end)
    expect session.will_run(wanted) or run_out(with_only(session, needed)) > budget
  }
}

test "the count of dropped rounds leaves out just those that are inside another listed one" (
  lines: List<Line>,
  steps: List<Step>,
) {
  session = played("{workout_text(lines.first_items(4))}\n{nested_ending}", steps)
  dropped = session.dropped.rounds
  expect session.dropped.count
    == dropped.count(round => not dropped.any(outer => outer != round and is_part_of(round, outer)))
}
