// Turns the time of day that the coach types into a moment.
import time
import zone { LocalTime, Zone }

pub table Problem | message: Str {
  not_a_time      | "Type a time on the 24-hour clock, such as 18:45."
  past            | "That time has passed. Use the 24-hour clock."
}

// A class may run past midnight. Beyond this, a time that has passed today is more likely a slip,
// such as 6:45 for 18:45, and taking it for tomorrow would quietly trim nothing.
const furthest_into_tomorrow = 12h

pub fn parse(typed: Str, now: Moment, local_zone: Zone) -> Moment {
  time_of_day = time.TimeOfDay.parse(typed.trim().pad_start(5, '0')) else fail Problem.not_a_time
  today = LocalTime { date: local_zone.to_local(now).date, time: time_of_day }
  if first_after(now, today, local_zone) is some(moment) { return moment }

  tomorrow = today.plus(24h) else fail Problem.past
  moment = first_after(now, tomorrow, local_zone) else fail Problem.past
  if moment - now > furthest_into_tomorrow { fail Problem.past }
  moment
}

// When the clocks change, a local time can come twice, or be jumped over.
fn first_after(now: Moment, wanted: LocalTime, local_zone: Zone) -> Moment? {
  moment = match local_zone.to_moment(wanted) {
    :unique(only) => only
    :ambiguous(earlier, later) => if earlier > now { earlier } else { later }
    :skipped(_, later) => later
  }

  if moment > now { moment } else { none }
}
