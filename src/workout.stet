// A workout as the coach wrote it, and the reader for its file. README.md describes the format.
import ./seconds { Length }

pub table Kind | title: Str {
  work         | "Work"
  rest         | "Rest"
}

// A `work` or `rest` line.
pub data Activity { kind: Kind, name: Text, length: Length }

pub data Workout { title: Text, activities: List<Activity> }

pub table Problem | message: LogLine {
  unknown_word    | "a line has to begin with title, work or rest"
  unprintable     | "this line has a control character in it"
  bad_length      | "expected a length in whole seconds, from 1s to 24h, such as 45s or 1m30s"
  late_heading    | "a title goes at the top, and only once"
}

pub data Mistake { line_number: Int, problem: Problem }

type Line { number: Int, keyword: Text, details: Text }

fn Line.mistake(self, problem: Problem) -> Mistake { Mistake { line_number: @number, problem } }

pub fn parse(text: Str) -> Workout {
  var lines = split_lines(text)
  title = take_heading(edit lines, "title")?.details else "Workout"
  var activities = List<Activity>()
  for line in lines { activities.push(parse_line(line)) }
  Workout { title, activities }
}

// Leaves out blank lines and comments, and puts single spaces between words.
fn split_lines(text: Str) -> Deque<Line> {
  var lines = Deque<Line>()
  for index, line in text.trim_prefix("\u{feff}").lines() {
    words = line.words().list().join(" ")
    if words.is_empty() or words.starts_with("#") { continue }
    if words.chars.any(char => char.is_unsafe_to_print()) {
      fail Mistake { line_number: index + 1, problem: :unprintable }
    }

    (keyword, details) = first_word(words)
    lines.push_back(Line { number: index + 1, keyword, details })
  }

  lines
}

fn first_word(text: Str) -> (Str, Str) {
  (word, others) = text.cut(' ')
  (word, others else "")
}

fn take_heading(edit lines: Deque<Line>, keyword: Str) -> Line? {
  if lines.first() is some(line) and line.keyword == keyword { lines.pop_front() } else { none }
}

fn parse_line(line: Line) -> Activity {
  match line.keyword {
    "work" => parse_activity(line, :work)
    "rest" => parse_activity(line, :rest)
    "title" => fail line.mistake(:late_heading)
    else => fail line.mistake(:unknown_word)
  }
}

fn parse_activity(line: Line, kind: Kind) -> Activity {
  (timing, name) = first_word(line.details)
  length = seconds.parse(timing) else fail line.mistake(:bad_length)
  Activity { kind, name: if name.is_empty() { kind.title } else { name }, length }
}
