// The state of the interface, and what the coach can do to it. There are no ports here, so the
// caller says what time it is.
import zone { Zone }
import ./finish_time
import ./marks { Mark }
import ./plan { Plan }
import ./session { Session }

// Periods are timed by `steady`, so that setting the computer's clock can't change their lengths.
pub data Now { wall: Moment, steady: MonotonicTime }

// What the bottom of the screen is asking, if anything.
pub type Prompt = closed | quit | finish

pub type App {
  pub readonly session: Session,
  pub readonly local_zone: Frozen<Zone>,
  pub readonly start: Now? = none,
  pub readonly finish_by: Moment? = none,
  // The seconds until `finish_by`, which the session was last trimmed to.
  budget: Int? = none,
  asked: Prompt = :closed,
  pub typed_time: Text = "",
  pub readonly typing_problem: finish_time.Problem? = none,
  wants_list: Bool = false,
  // A position among the plan's optional rounds, so that it stays put as others leave the list.
  pick: Size = 0,
}
  claim (@start is not none) == @session.has_started()
  claim if @start is none { @session.elapsed == 0 }
  claim if @start is not none { @session.goes_on_to_the_end() }
  // Whatever the coach does, the class stays trimmed to the finishing time.
  claim if @budget is none { @session.drops_only_what_is_barred() }
  claim if @budget is some(budget) { @session.fits_if_it_can(budget) }
  claim every method {
    if old @start is not none { @start == old @start }
  }
  // The record keeps the finishing time that applied at the end.
  claim every method {
    if @session.is_over() { @finish_by == old @finish_by }
  }

// Every whole second from the start until `now` has been counted, and no more, unless the class
// ended first. A `now` that's out of date takes back none of the seconds that were `counted`
// before.
spec fn App.has_counted_to(self, now: Now, counted: Int) -> Bool {
  start = @start else return @session.elapsed == 0
  passed = max((now.steady - start.steady).seconds(), counted)
  if @session.is_over() { @session.elapsed <= passed } else { @session.elapsed == passed }
}

// The budget is the whole seconds from the end of the last second counted to the finishing time.
spec fn App.has_budget_for(self, now: Now) -> Bool {
  finish = @finish_by else return @budget is none
  budget = @budget else return false
  since_tick = if @start is some(start) {
    now.steady - start.steady - 1s * @session.elapsed
  } else {
    0s
  }

  available = finish - (now.wall - since_tick)
  if available < 0s { budget < 0 } else { budget == available.seconds() }
}

// The seconds between the two are all paused ones if the class was paused, and otherwise none is.
spec fn keeps_pauses_apart(before: Session, after: Session) -> Bool {
  after.seconds_paused() - before.seconds_paused()
    == if before.is_paused { after.elapsed - before.elapsed } else { 0 }
}

pub fn App.new(take planned: Plan, take local_zone: Zone) -> App {
  proved require plan.are_in_order(planned.optional_rounds)
  claim identical(result.session.plan, Frozen.of(planned)) and result.start is none

  App { session: Session.new(planned), local_zone: Frozen.of(local_zone) }
}

// The time of day at which the class began, which its record and the record's name give.
pub fn App.started_at(self) -> Moment {
  proved require @start is not none

  start = @start else panic("the class hasn't started")
  start.wall
}

// Seconds are counted from the start and not from the last call, so late calls can't add up to a
// drift. Each action calls this first, so that earlier seconds count as what they were.
pub fn App.catch_up(edit self, now: Now) {
  claim @has_counted_to(now, old @session.elapsed) and keeps_pauses_apart(old @session, @session)
  claim @has_budget_for(now)

  while @uncounted(now) >= 1s and not @session.is_over() { @session.tick() }
  @update_budget(now)
}

// Waiting to start and pausing both use up time, so the trimming has to keep up.
fn App.update_budget(edit self, now: Now) {
  last_tick = now.wall - @uncounted(now)
  budget = @finish_by.map(finish => (finish - last_tick).round_down(1s).seconds())
  if budget != @budget {
    @budget = budget
    @session.trim_to(budget)
  }
}

// The time that has passed since the last second that the session counted.
fn App.uncounted(self, now: Now) -> Duration {
  start = @start else return 0s
  now.steady - start.steady - 1s * @session.elapsed
}

// How many seconds before the finishing time the class will end. It's negative if it'll be late.
pub fn App.time_to_spare(self) -> Int? { @budget.map(budget => budget - @session.time_left()) }

// If every round has been dropped, the coach has to change a mark or the finishing time first.
pub fn App.begin(edit self, now: Now) {
  require @start is none
  claim @session.elapsed == 0 and (@start is none or @start == now)
  claim @has_budget_for(now)

  @catch_up(now)
  if @session.time_left() == 0 { return }
  @session.start()
  @start = now
}

pub fn App.set_paused(edit self, is_paused: Bool, now: Now) {
  claim @has_counted_to(now, old @session.elapsed) and keeps_pauses_apart(old @session, @session)
  claim @session.is_paused == is_paused

  @catch_up(now)
  @session.set_paused(is_paused)
}

pub fn App.add_time(edit self, now: Now) {
  claim @has_counted_to(now, old @session.elapsed) and keeps_pauses_apart(old @session, @session)

  @catch_up(now)
  @session.add_time(@budget)
}

pub fn App.take_time_off(edit self, now: Now) {
  claim @has_counted_to(now, old @session.elapsed) and keeps_pauses_apart(old @session, @session)

  @catch_up(now)
  @session.take_time_off(@budget)
}

pub fn App.end_early(edit self, now: Now) {
  claim @has_counted_to(now, old @session.elapsed) and keeps_pauses_apart(old @session, @session)

  if @catch_up_within_period(now) { @session.end_early(@budget) }
}

pub fn App.cut(edit self, now: Now) {
  claim @has_counted_to(now, old @session.elapsed) and keeps_pauses_apart(old @session, @session)

  if @catch_up_within_period(now) { @session.cut(@budget) }
}

// Returns false if the period on the screen has run out meanwhile. A key that was meant for it
// mustn't end the one after it.
fn App.catch_up_within_period(edit self, now: Now) -> Bool {
  shown = @session.current?.index
  @catch_up(now)
  @session.current?.index == shown
}

pub fn App.is_listing(self) -> Bool { @wants_list and not @session.is_over() }

pub fn App.open_list(edit self, now: Now) {
  @catch_up(now)
  @wants_list = true
  @pick = @session.first_round_ahead()
}

pub fn App.close_list(edit self) { @wants_list = false }

// This is none once the round that was picked has left the list.
pub fn App.picked(self) -> Size? {
  if @session.first_round_ahead() <= @pick < @session.plan.optional_rounds.size {
    @pick
  } else {
    none
  }
}

// Moves the pick as far as the ends of the list allow. If nothing is picked, it picks the first.
pub fn App.move_pick(edit self, step: Int, now: Now) {
  @catch_up(now)
  first = @session.first_round_ahead()
  last = @session.plan.optional_rounds.size - 1
  @pick = if @picked() is some(index) { (index + step).clamp(first, last) } else { first }
}

pub fn App.mark_picked(edit self, mark: Mark?, now: Now) {
  claim @has_counted_to(now, old @session.elapsed) and keeps_pauses_apart(old @session, @session)

  @catch_up(now)
  if @picked() is some(index) { @session.set_mark(index, mark, @budget) }
}

// A question that's open when the class ends goes unanswered.
pub fn App.prompt(self) -> Prompt {
  if @session.is_over() { :closed } else { @asked }
}

pub fn App.close_prompt(edit self) { @asked = :closed }

pub fn App.ask_to_quit(edit self) { @asked = :quit }

pub fn App.ask_for_finish(edit self) {
  @asked = :finish
  @typed_time.clear()
  @typing_problem = none
}

// An empty answer takes the finishing time away.
pub fn App.enter_finish(edit self, now: Now) {
  claim @has_counted_to(now, old @session.elapsed) and keeps_pauses_apart(old @session, @session)
  claim @has_budget_for(now)

  @catch_up(now)
  if @session.is_over() { return }
  if @typed_time.is_blank() {
    @finish_by = none
  } else {
    @finish_by = finish_time.parse(@typed_time, now.wall, @local_zone) catch problem {
      @typing_problem = problem
      return
    }
  }

  @close_prompt()
  @update_budget(now)
}
