// One run through a plan, a second at a time. There are no ports here, so the caller says when a
// second has passed. The methods that choose its rounds are in choice.stet.
//
// The claims spell out the rules' 2, 3 and 15 seconds, and don't use the code's constants, so that
// a slip in one of those fails a proof.
part choice, proofs/choice

import ./dropped { Dropped, coverage }
import ./entry { Entry, is_complete, is_under_way }
import ./marks {
  Mark, are_barred, are_preferred, barred_ahead, counts_as_preferred, ordinary_rounds,
  preferred_ahead,
}
import ./outline
import ./plan { Period, Plan, Span, is_covered }
import ./remainder { Remainder }
import ./trim
import ./workout { Kind, Workout }

// A key that comes sooner than this into a period was probably meant for the one before.
const seconds_before_key = 2

pub const seconds_per_adjustment = 15

pub type Session {
  pub readonly plan: Frozen<Plan>,
  pub readonly done: List<Entry> = [],
  // This is none before the start and after the end.
  pub readonly current: Entry? = none,
  // The index of the first period that hasn't been reached.
  pub readonly next: Size = 0,
  pub readonly is_paused: Bool = false,
  pub readonly elapsed: Size = 0,
  // The seconds that were saved by finishing work early, which the next rest will get.
  pub readonly owed: Size = 0,
  pub readonly marks: Map<Span, Mark> = Map(),
  // The rounds that are marked to drop, and those that there's no time for.
  pub readonly dropped: Dropped,
}
  claim plan.are_in_order(@plan.optional_rounds)
  claim @next <= @plan.periods.size
  claim every entry in @done {
    entry.index < @next and is_complete(entry, @plan.periods[entry.index])
  }
  claim if @current is some(entry) {
    entry.index + 1 == @next and is_under_way(entry, @plan.periods[entry.index])
  }
  // Periods are run in order, and none twice.
  claim every j in 0..@done.size {
    every i in 0..j { @done[i].index < @done[j].index }
  }
  claim if @current is some(entry) {
    every each in @done { each.index < entry.index }
  }
  // Each second that has passed is in exactly one entry.
  claim @elapsed
    == @done.sum(entry => entry.spent + entry.paused)
      + if @current is some(entry) { entry.spent + entry.paused } else { 0 }
  // Each second that was saved has been given to a rest, or is waiting for one.
  claim @done.sum(entry => entry.saved() - entry.bonus)
    == @owed + if @current is some(entry) { entry.bonus } else { 0 }
  // None of them waits past a rest.
  claim if @current is some(entry) and entry.kind is :rest { @owed == 0 }
  // What's dropped is made of whole optional rounds.
  claim every round in @dropped.rounds { @plan.optional_rounds.has(round) }
  claim every round, _ in @marks { @plan.optional_rounds.has(round) }
  claim every round, mark in @marks {
    if mark is :drop { @dropped.rounds.has(round) }
  }
  // The class is never partway through a dropped round.
  claim every round in @dropped.rounds {
    round.end <= @next or (@next <= round.start and round.end <= @plan.periods.size)
  }
  claim @dropped.covers.size == @plan.periods.size
  // Of the periods that have been reached, exactly those that aren't dropped have been run.
  claim every i in 0..@next { @dropped.covers[i] != was_run(@done, @current, i) }
  claim every method { identical(@plan, old @plan) }
  claim every method except [set_mark, choose_rounds] { @marks == old @marks }
  // Only a tick counts a second, and nothing moves one to another heading afterward.
  claim every method except [tick] {
    @elapsed == old @elapsed
      and @seconds_of(:work) == (old self).seconds_of(:work)
      and @seconds_of(:rest) == (old self).seconds_of(:rest)
      and @seconds_paused() == (old self).seconds_paused()
  }

spec fn was_run(done: [Entry], current: Entry?, index: Int) -> Bool {
  (current is some(entry) and entry.index == index) or any each in done { each.index == index }
}

// The clock doesn't stop while there's a period that it hasn't reached.
pub spec fn Session.goes_on_to_the_end(self) -> Bool {
  @current is not none or @next == @plan.periods.size
}

pub spec fn Session.entries(self) -> [Entry] {
  if @current is some(entry) { @done + [entry] } else { @done }
}

// The seconds for which the clock has run in periods of this kind.
pub spec fn Session.seconds_of(self, kind: Kind) -> Int {
  @done.sum(entry => if entry.kind == kind { entry.spent } else { 0 })
    + if @current is some(entry) and entry.kind == kind { entry.spent } else { 0 }
}

pub spec fn Session.seconds_paused(self) -> Int {
  @done.sum(entry => entry.paused) + if @current is some(entry) { entry.paused } else { 0 }
}

// What `time_left` works out. `tick` proves that the class really does take this long.
pub spec fn Session.seconds_to_go(self) -> Int { @seconds_without(@dropped.rounds) }

spec fn Session.seconds_without(self, rounds: [Span]) -> Int {
  later = @ahead().time_without(rounds)
  entry = @current else return later
  entry.length + entry.bonus + entry.adjustment - entry.spent + later
}

spec fn Session.ahead(self) -> Remainder {
  Remainder { periods: @plan.periods, next: @next, owed: @owed }
}

pub fn Session.new(take planned: Plan) -> Session {
  proved require plan.are_in_order(planned.optional_rounds)

  Session { dropped: Dropped.new([], planned.periods.size), plan: Frozen.of(planned) }
}

pub fn Session.has_started(self) -> Bool { @next > 0 }

pub fn Session.is_over(self) -> Bool { @has_started() and @current is none }

pub fn Session.start(edit self) {
  claim if old @next == 0 { @goes_on_to_the_end() }

  if not @has_started() { @begin_next() }
}

pub fn Session.set_paused(edit self, is_paused: Bool) { @is_paused = is_paused }

// Lets one second pass.
pub fn Session.tick(edit self) {
  claim @elapsed == old @elapsed + if old @current is none { 0 } else { 1 }
  claim if old @current is not none { @goes_on_to_the_end() }

  // The second goes under the heading of what the class was doing, and under no other.
  spec running = if old @is_paused { none } else { (old @current)?.kind }
  claim @seconds_of(:work) == (old self).seconds_of(:work) + if running == :work { 1 } else { 0 }
  claim @seconds_of(:rest) == (old self).seconds_of(:rest) + if running == :rest { 1 } else { 0 }
  claim @seconds_paused()
    == (old self).seconds_paused() + if old @is_paused and old @current is not none { 1 } else { 0 }

  // A running second brings the end exactly one second nearer.
  claim @seconds_to_go() == (old self).seconds_to_go() - if running is none { 0 } else { 1 }

  // A paused second brings the workout no nearer to its end.
  claim if old @is_paused and old @current is some(before) {
    @done == old @done and @current is some(after) and after.spent == before.spent
  }

  var entry = @current else return
  if @is_paused { entry.paused += 1 } else { entry.spent += 1 }
  @elapsed += 1
  if entry.seconds_left() > 0 {
    @current = entry
  } else {
    @done.push(entry)
    @current = none
    @begin_next()
  }
}

// Makes the current period longer. `budget` is as for `trim_to`.
pub fn Session.add_time(edit self, budget: Int?) {
  claim @done == old @done and @owed == old @owed and @is_paused == old @is_paused
  claim if old @current is some(before) {
    @current is some(after)
      and after.adjustment == before.adjustment + 15
      and Entry { ..after, adjustment: before.adjustment } == before
      and @is_trimmed_to(budget)
  } else {
    identical(self, old self)
  }

  entry = @current else return
  @current = Entry { ..entry, adjustment: entry.adjustment + seconds_per_adjustment }
  @trim_to(budget)
}

// Makes the current period shorter, if it has seconds to spare. `budget` is as for `trim_to`.
pub fn Session.take_time_off(edit self, budget: Int?) {
  claim @done == old @done and @owed == old @owed and @is_paused == old @is_paused

  // The class never loses any of its warning.
  claim @countdown() >= min((old self).countdown(), 3)

  // It takes all 15 seconds, unless it has stopped at the warning or at a rest's written length.
  claim if old @current is some(before) and (old self).countdown() > 3 {
    @current is some(after)
      and before.adjustment - 15 <= after.adjustment <= before.adjustment
      and (after.adjustment == before.adjustment - 15
        or @countdown() == 3
        or (after.kind is :rest and after.bonus + after.adjustment == 0))
      and Entry { ..after, adjustment: before.adjustment } == before
  } else {
    identical(self, old self)
  }

  claim @is_trimmed_to(budget) or identical(self, old self)

  entry = @current else return
  taken = min(seconds_per_adjustment, entry.removable_seconds())
  if taken == 0 { return }
  @current = Entry { ..entry, adjustment: entry.adjustment - taken }
  @trim_to(budget)
}

pub fn Session.ends_on_key(self) -> Bool {
  entry = @current else return false
  entry.kind is :work and @plan.periods[entry.index].ends_on_key
}

// Ends the current period if it's one that ends on a key press, and has run for long enough.
// `budget` is as for `trim_to`.
pub fn Session.end_early(edit self, budget: Int?) {
  claim if old @current is not none { @goes_on_to_the_end() }

  // From two seconds on, the key always works. A press that's ignored leaves no trace.
  claim if old @current is some(entry) and (old self).ends_on_key() and entry.spent >= 2 {
    @done == old @done + [entry] and @is_in_time_for(budget)
  } else {
    identical(self, old self)
  }

  entry = @work_that_may_end() else return
  if not @ends_on_key() { return }

  // Seconds that were added or taken off lapse.
  saved = min(max(entry.length - entry.spent, 0), entry.seconds_left())
  @end_work(entry, saved, budget)
}

pub fn Session.is_working(self) -> Bool { @current?.kind == :work }

// Ends any work that has run for long enough, and lets its seconds lapse. `budget` is as for
// `trim_to`.
pub fn Session.cut(edit self, budget: Int?) {
  claim if old @current is not none { @goes_on_to_the_end() }
  claim @is_paused == old @is_paused
  claim if old @current is some(entry) and entry.kind is :work and entry.spent >= 2 {
    @done.last() is some(ended)
      and @done == old @done + [ended]
      and ended.cut == (old self).countdown()
      and Entry { ..ended, cut: 0 } == entry
      and @is_in_time_for(budget)
  } else {
    identical(self, old self)
  }

  entry = @work_that_may_end() else return
  @end_work(Entry { ..entry, cut: entry.seconds_left() }, saved: 0, budget: budget)
}

// The work that's under way, once it has run for long enough to be ended by a key.
fn Session.work_that_may_end(self) -> Entry? {
  entry = try @current
  if entry.kind is :work and entry.spent >= seconds_before_key { entry } else { none }
}

// Puts the current work among the periods that are done, as `ended`, and goes on to the next. The
// next rest is owed the `saved` seconds.
fn Session.end_work(edit self, ended: Entry, saved: Size, budget: Int?) {
  proved require @current == Entry { ..ended, cut: 0 } and ended.kind is :work
  proved require is_complete(ended, @plan.periods[ended.index]) and saved == ended.saved()
  claim @done == old @done + [ended] and @is_paused == old @is_paused
  claim @goes_on_to_the_end()
  claim @is_in_time_for(budget)

  @current = none
  @done.push(ended)
  @owed += saved

  // This comes first, since the time that's freed may bring back the very next round.
  @trim_to(budget)
  @begin_next()
}

fn Session.begin_next(edit self) {
  require @current is none
  claim @seconds_to_go() == (old self).seconds_to_go()

  while @dropped.covers.get(@next) == true {
    proof remainder.passing_a_period(@plan.periods, @next, @owed, @dropped.rounds)
    @next += 1
  }

  period = @plan.periods.get(@next) else return
  proof remainder.passing_a_period(@plan.periods, @next, @owed, @dropped.rounds)
  bonus = if period.kind is :rest { replace(edit @owed, 0) } else { 0 }
  @current = Entry { index: @next, kind: period.kind, length: period.length, bonus }
  @next += 1
}

// The seconds that are left of the current period.
pub fn Session.countdown(self) -> Int {
  entry = @current else return 0
  entry.seconds_left()
}

// Finds a period that's still to be run, after the current one.
pub fn Session.first_ahead(self, is_wanted: fn(Period) -> Bool) -> Period? {
  for index in @next..@plan.periods.size {
    if not @dropped.covers[index] and is_wanted(@plan.periods[index]) {
      return @plan.periods[index]
    }
  }

  none
}

// The work that's under way, or else the last that was done.
pub fn Session.latest_work(self) -> Period? {
  entry = try if @is_working() { @current } else { @done.last_where(each => each.kind is :work) }

  @plan.periods[entry.index]
}

// The seconds until the workout ends, if it isn't paused again.
pub fn Session.time_left(self) -> Int {
  claim result == @seconds_to_go()

  // It reaches zero just as the class ends.
  claim if @is_over() and @goes_on_to_the_end() { result == 0 }
  claim if @current is not none { result > 0 }

  var total = @countdown()
  if @first_ahead(period => period.kind is :rest) is not none { total += @owed }
  for index in @next..@plan.periods.size {
    if not @dropped.covers[index] { total += @plan.periods[index].length }
  }

  total
}

// This goes from what the coach wrote to any state that a class can be in.
pub proof fn required_periods_are_run(written: Workout, class: Session, index: Size) {
  require class.plan.is_as_written(written)
  require outline.required(written.items, written.groups.size).get(index) == true

  claim class.dropped.covers.get(index) == false

  // Once the class is past a required rest, it has rested for at least as long as was written.
  claim if outline.of(written).periods.get(index) is some(period)
      and period.kind is :rest
      and index < class.next
      and class.current?.index != index {
    any entry in class.done {
      entry.index == index and entry.kind is :rest and entry.spent >= period.length
    }
  }

  plan.spans_are_optional(written, class.plan, index)
}
