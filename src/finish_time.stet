// Turns the time of day that the coach types into a moment.
import time
import zone { LocalTime, Zone }

pub table Problem | message: Str {
  not_a_time      | "Type a time on the 24-hour clock, such as 18:45."
  past            | "That time has passed. Use the 24-hour clock."
}

// A class may run past midnight. Beyond this, a time that has passed today is more likely a slip,
// such as 6:45 for 18:45, and taking it for tomorrow would quietly trim nothing. It's measured on
// the wall clock, where that slip is always 12 hours, even if the clocks change overnight.
const furthest_into_tomorrow = 12h

pub fn parse(typed: Str, now: Moment, local_zone: Zone) -> Moment {
  time_of_day = parse_time_of_day(typed.trim()) else fail Problem.not_a_time
  local_now = local_zone.to_local(now)
  today = LocalTime { date: local_now.date, time: time_of_day }
  if first_after(now, today, local_zone) is some(moment) { return moment }

  tomorrow = today.plus(24h) else fail Problem.past
  latest = local_now.plus(furthest_into_tomorrow) else fail Problem.past
  if (tomorrow.date, tomorrow.time) > (latest.date, latest.time) { fail Problem.past }
  first_after(now, tomorrow, local_zone) else fail Problem.past
}

// The hour may have just one digit.
fn parse_time_of_day(text: Str) -> time.TimeOfDay? {
  time.TimeOfDay.parse(text) else time.TimeOfDay.parse("0{text}")
}

// When the clocks change, a local time can come twice, or be jumped over.
fn first_after(now: Moment, wanted: LocalTime, local_zone: Zone) -> Moment? {
  moment = match local_zone.to_moment(wanted) {
    :unique(only) => only
    :ambiguous(earlier, later) => if earlier > now { earlier } else { later }
    :skipped(_, later) => later
  }

  if moment > now { moment } else { none }
}
