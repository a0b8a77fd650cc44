// Lengths of time in whole seconds, as a coach writes them and as the clock shows them.
import time

// A finishing time is a time of day, so it means nothing for a workout that's longer than this.
pub const per_day = 86_400

pub type Length = Int where 1 <= it <= per_day

// Reads a length such as 45s, 2m or 1m30s.
pub fn parse(word: Str) -> Length? {
  duration = try time.parse_duration(word)
  if duration != duration.round_down(1s) { return none }
  Length.of(duration.seconds())
}

// Returns M:SS, or H:MM:SS from an hour up.
pub fn format(count: Int) -> Text {
  require count >= 0

  ending = (count % 60).zero_pad(2)
  if count < 3600 { return "{count / 60}:{ending}" }
  "{count / 3600}:{(count / 60 % 60).zero_pad(2)}:{ending}"
}

expect parse("45s") == 45 and parse("1m30s") == 90 and parse("24h") == 86_400
expect parse(each("", "45", "0s", "-5s", "1.5s", "24h1s", "soon")) is none
expect format(0) == "0:00" and format(3599) == "59:59" and format(3661) == "1:01:01"
