// The state of the interface, and what the coach can do to it. There are no ports here, so the
// caller says what time it is.
import ./plan { Plan }
import ./session { Session }

// Periods are timed by `steady`, so that setting the computer's clock can't change their lengths.
pub data Now { wall: Moment, steady: MonotonicTime }

// What the bottom of the screen is asking, if anything.
pub type Prompt = closed | quit

pub type App {
  pub readonly session: Session,
  pub readonly start: Now? = none,
  pub prompt: Prompt = :closed,
}

pub fn App.new(take planned: Plan) -> App { App { session: Session.new(planned) } }

// Seconds are counted from the start and not from the last call, so late calls can't add up to a
// drift. Each action calls this first, so that earlier seconds count as what they were.
pub fn App.catch_up(edit self, now: Now) {
  start = @start else return
  due = (now.steady - start.steady).seconds()
  while @session.elapsed < due and not @session.is_over() { @session.tick() }
}

pub fn App.begin(edit self, now: Now) {
  require @start is none

  @session.start()
  @start = now
}

pub fn App.set_paused(edit self, is_paused: Bool, now: Now) {
  @catch_up(now)
  @session.set_paused(is_paused)
}

pub fn App.end_early(edit self, now: Now) {
  shown = @session.current?.index
  @catch_up(now)

  // A key that was meant for a period that has just run out mustn't end the one after it.
  if @session.current?.index == shown { @session.end_early() }
}
