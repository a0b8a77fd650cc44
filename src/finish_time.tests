// Returns how long it is from `now` until the time that's typed, in central Europe.
fn time_until(typed: Str, now: Str) -> Duration {
  berlin = zone.parse_posix("CET-1CEST,M3.5.0,M10.5.0/3") else panic("that isn't a zone")
  moment = time.parse(now) else panic("that isn't a moment")
  parse(typed, moment, berlin) - moment
}

const evening = "2027-01-06T18:10:00+01:00"

expect time_until(" 18:45 ", evening) == 35m
expect time_until("7:05", "2027-01-06T06:30:00+01:00") == 35m
expect time_until("0:15", "2027-01-06T23:40:00+01:00") == 35m
expect time_until(each("18:10", "18:00", "6:45"), evening) fails Problem.past

expect time_until(
  each("", "45", "24:00", "18:60", "18:5", "soon"),
  evening,
) fails Problem.not_a_time

test "minutes with no hour aren't taken for just after midnight" {
  expect time_until(":45", evening) fails Problem.not_a_time
}

test "7:45 for 19:45 is still refused on the evening before the clocks go forward" {
  expect time_until("7:45", "2027-03-27T19:00:00+01:00") fails Problem.past
}

test "the time is real time on the nights that the clocks change" {
  expect time_until(each("3:10", "2:10"), "2027-03-28T01:50:00+01:00") == 20m
  expect time_until("2:10", "2027-10-31T01:50:00+02:00") == 20m
  expect time_until("2:10", "2027-10-31T02:50:00+02:00") == 20m
}

type MinuteOfDay = Int where 0 <= it < 1440

test "a time later today is read as typed, and a slip in it is never taken for tomorrow" (
  a: MinuteOfDay,
  b: MinuteOfDay,
) {
  (from, to) = (min(a, b), max(a, b))
  if from == to { return }
  (date, offset) =
    each(("2027-01-06", "+01:00"), ("2027-03-27", "+01:00"), ("2027-10-30", "+02:00"))
  now = "{date}T{(from / 60).zero_pad(2)}:{(from % 60).zero_pad(2)}:00{offset}"
  (hour, minute) = (to / 60, (to % 60).zero_pad(2))
  expect time_until("{hour}:{minute}", now) == 1m * (to - from)

  // The hour is left out, or is on the 12-hour clock, or the colon is left out.
  slip = each(":{minute}", "{hour % 12}:{minute}", "{hour}{minute}", "{minute}")
  wait = time_until(slip, now) catch _ { return }
  expect wait < 1m * (1440 - from)
}
