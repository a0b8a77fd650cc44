// A workout as the coach wrote it, and the reader for its file. README.md describes the format.
import unicode
import ./seconds { Length }

pub table Kind | title: Str {
  work         | "Work"
  rest         | "Rest"
}

// A `work` or `rest` line.
pub data Activity {
  kind: Kind,
  name: Text,
  length: Length,
  // How much longer it gets at each rung of the nearest ladder around it.
  growth: Length? = none,
  // If this is set, `length` is only a cap.
  ends_on_key: Bool = false,
}

pub type Count = Int where it >= 1

pub table Pattern | unit: Str {
  rounds          | "Round"
  ladder          | "Rung"
}

// The last `optional` of its rounds may be dropped.
pub data Repeat { pattern: Pattern, count: Count, optional: Int } where 0 <= optional <= count

pub type Item =
  | activity(Activity)
  | repeat(Repeat, body: List<Item>)
  | circuit(stations: Set<Text>, body: List<Item>)

pub data Workout { title: Text, groups: List<Text>, items: List<Item> }

pub table Problem | message: LogLine {
  unknown_word    | "a line has to begin with title, groups, work, rest, rounds, ladder or circuit"
  unprintable     | "this line has a control character in it"
  bad_length      | "expected a length in whole seconds, from 1s to 24h, such as 45s or 1m30s"
  split_length    | "write a length as one word, such as 1m30s, and don't begin a name with more of it"
  late_heading    | "the title and then the groups go at the top, once each"
  bad_count       | "expected a count of 1 or more, as in: rounds 4"
  bad_optional    | "after the count, expected (optional), (last N optional) or nothing"
  excess_optional | "more rounds are optional than there are rounds"
  bad_indent      | "this line doesn't line up with the ones above it"
  empty_block     | "expected indented lines below this one"
  too_deep        | "rounds can't be nested more than 32 deep"
  no_ladder       | "a period can only grow inside a ladder"
  stray_growth    | "only one +length can go in a period, right after its length and inside a ladder, as in: work 20s +10s Burpees"
  shrinking       | "a period can't get shorter at each rung, so write each length on a line of its own"
  bare_number     | "a name can't be just a number, so write a length as one word, such as 1m30s, or add the exercise, as in 30 Squats"
  stray_optional  | "only rounds and ladders can be optional, so indent what may be dropped below a line such as: rounds 1 (optional)"
  capped_rest     | "only work can end on a key press, since a rest is never shortened"
  bad_names       | "expected one or more names, with commas between them"
  repeated_name   | "two of these names are the same"
  not_a_station   | "a station can't be called wait, waited or together"
  nested_circuit  | "a circuit can't be inside another circuit"
}

pub data Mistake { line_number: Int, problem: Problem }

// This keeps the recursions here and in plan.stet within the stack.
const max_nesting = 32

type Line { number: Int, indent: Text, keyword: Text, details: Text }

// What surrounds a line.
type Scope { depth: Int = 0, is_in_ladder: Bool = false, is_in_circuit: Bool = false }

fn Line.mistake(self, problem: Problem) -> Mistake { Mistake { line_number: @number, problem } }

pub fn parse(text: Str) -> Workout {
  var lines = split_lines(text)
  title = take_heading(edit lines, "title")?.details else "Workout"
  var groups: List<Text> = ["Everyone"]
  if take_heading(edit lines, "groups") is some(line) { groups = parse_names(line).keys() }
  items = parse_items(edit lines, "", Scope {})
  if lines.first() is some(stray) { fail stray.mistake(:bad_indent) }
  Workout { title, groups, items }
}

// Leaves out blank lines and comments, and puts single spaces between words.
fn split_lines(text: Str) -> Deque<Line> {
  var lines = Deque<Line>()
  plain = text.trim_prefix("\u{feff}").replace("\r\n", "\n")
  for index, line in unicode.split_where(plain, is_line_break) {
    all_words = line.words().list()
    words = all_words[..(all_words.find("#") else all_words.size)].join(" ")
    if words.is_empty() or words.starts_with("#") { continue }
    if words.chars.any(char => char.is_unsafe_to_print()) {
      fail Mistake { line_number: index + 1, problem: :unprintable }
    }

    (keyword, details) = first_word(words)
    indent = line[..line.size - line.trim_start().size]
    lines.push_back(Line { number: index + 1, indent, keyword, details })
  }

  lines
}

// An editor may show any of these as the end of a line.
fn is_line_break(char: Char) -> Bool {
  char is '\n' | '\r' | '\x0b' | '\x0c' | '\u{85}' | '\u{2028}' | '\u{2029}'
}

fn first_word(text: Str) -> (Str, Str) {
  (word, others) = text.cut(' ')
  (word, others else "")
}

fn take_heading(edit lines: Deque<Line>, keyword: Str) -> Line? {
  if lines.first() is some(line) and line.keyword == keyword { lines.pop_front() } else { none }
}

// Takes lines for as long as they have exactly this indent, each with the block below it.
fn parse_items(edit lines: Deque<Line>, indent: Str, scope: Scope) -> List<Item> {
  var items = List<Item>()
  while lines.first() is some(next) and next.indent == indent {
    line = lines.pop_front() else panic("the line was just seen")
    items.push(match line.keyword {
      "work" => :activity(parse_activity(line, :work, scope))
      "rest" => :activity(parse_activity(line, :rest, scope))
      "rounds" => :repeat(parse_repeat(line, :rounds), parse_block(edit lines, line, scope))
      "ladder" => {
        inner = Scope { ..scope, is_in_ladder: true }
        :repeat(parse_repeat(line, :ladder), parse_block(edit lines, line, inner))
      }
      "circuit" => {
        if scope.is_in_circuit { fail line.mistake(:nested_circuit) }
        inner = Scope { ..scope, is_in_circuit: true }
        :circuit(parse_stations(line), parse_block(edit lines, line, inner))
      }
      "title" | "groups" => fail line.mistake(:late_heading)
      else => fail line.mistake(:unknown_word)
    })
  }

  items
}

fn parse_block(edit lines: Deque<Line>, header: Line, scope: Scope) -> List<Item> {
  if scope.depth >= max_nesting { fail header.mistake(:too_deep) }
  first = lines.first() else fail header.mistake(:empty_block)
  if header.indent.starts_with(first.indent) { fail header.mistake(:empty_block) }
  if not first.indent.starts_with(header.indent) { fail first.mistake(:bad_indent) }
  parse_items(edit lines, first.indent, Scope { ..scope, depth: scope.depth + 1 })
}

// Reads "up to 20s +10s Burpees", of which only the first length has to be there.
fn parse_activity(line: Line, kind: Kind, scope: Scope) -> Activity {
  if has_optional_mark(line.details) { fail line.mistake(:stray_optional) }
  ends_on_key = line.details.starts_with("up to ")
  if ends_on_key and kind is :rest { fail line.mistake(:capped_rest) }

  var words = line.details.trim_prefix("up to ").words().list()
  length = take_length(edit words, line)

  var growth: Length? = none
  if words.first() is some(word) and word.strip_prefix("+") is some(step) {
    if not scope.is_in_ladder { fail line.mistake(:no_ladder) }
    words[0] = step
    growth = take_length(edit words, line)
  }

  if problem_with_name(words) is some(problem) { fail line.mistake(problem) }
  unnamed = if kind is :work and scope.is_in_circuit { "Stations" } else { kind.title }
  Activity {
    kind,
    name: if words.is_empty() { unnamed } else { words.join(" ") },
    length,
    growth,
    ends_on_key,
  }
}

// "5m 30s sprints" could be five minutes of short sprints, or five and a half, so it's refused.
fn take_length(edit words: List<Str>, line: Line) -> Length {
  length = seconds.parse(words.first() else "") else fail line.mistake(:bad_length)

  // The next part is one word if it's like "30s", and two if it's like "30 seconds".
  for count in 2..=min(words.size, 3) {
    longer = words[..count].join(" ").lower_ascii()
    if seconds.parse(longer) is not none { fail line.mistake(:split_length) }
  }

  words.remove(0)
  length
}

// These were meant to change the period's length, and as a name they'd silently do nothing.
fn problem_with_name(words: [Str]) -> Problem? {
  if words.any(word => is_signed_length(word, "+")) { return :stray_growth }
  if words.any(word => is_signed_length(word, "-")) { return :shrinking }
  if words is [only] and is_digits(only) { :bare_number } else { none }
}

fn is_signed_length(word: Str, sign: Str) -> Bool {
  word.strip_prefix(sign) is some(length) and seconds.parse(length) is not none
}

fn is_digits(word: Str) -> Bool {
  not word.is_empty() and word.bytes.all(byte => byte.is_digit())
}

// Looks for "(optional)" or "(last 2 optional)" in any case, even if it's joined to a name.
fn has_optional_mark(text: Str) -> Bool {
  text.lower_ascii().split('(').list()[1..].any(part => {
    (note, some(_)) = part.cut(')') else return false
    match note.split(' ').list() {
      ["optional"] => true
      ["last", count, "optional"] => is_digits(count.trim_prefix("+"))
      else => false
    }
  })
}

fn parse_repeat(line: Line, pattern: Pattern) -> Repeat {
  (number, note) = first_word(line.details)
  count = parse_count(number) else fail line.mistake(:bad_count)
  optional: Int = match note.words().list() {
    [] => 0
    ["(optional)"] => count
    ["(last", last, "optional)"] => parse_count(last) else fail line.mistake(:bad_optional)
    else => fail line.mistake(:bad_optional)
  }

  if optional > count { fail line.mistake(:excess_optional) }
  Repeat { pattern, count, optional }
}

fn parse_count(word: Str) -> Count? { Count.of(try word.to_int()) }

// "Rower" and "rower" are one station to the people who are sent there, so that's a repeat too.
fn parse_names(line: Line) -> Set<Text> {
  var names = Set<Text>(), keys = Set<Text>()
  for part in line.details.split(',') {
    name = unicode.trim(part)
    if name.is_empty() { fail line.mistake(:bad_names) }
    if not keys.add(unicode.name_key(name)) { fail line.mistake(:repeated_name) }
    _ = names.add(name)
  }

  names
}

// The screen and the record use these words for groups that have no station. If one were a
// station's name too, those groups would seem to be sent there.
const reserved_names: List<Text> = ["wait", "waited", "together"]

fn parse_stations(line: Line) -> Set<Text> {
  if has_optional_mark(line.details) { fail line.mistake(:stray_optional) }
  names = parse_names(line)
  if names.any(name => reserved_names.has(unicode.name_key(name))) {
    fail line.mistake(:not_a_station)
  }

  names
}
