fn mistake_in(text: Str) -> (Int, Problem)? {
  _ = parse(text) catch Mistake(mistake) { return (mistake.line_number, mistake.problem) }
  none
}

test "a title, work and rest are read" {
  workout = parse("title Leg day\nwork 1m30s Air squats\nrest 20s")
  expect workout.title == "Leg day"
  expect workout.items == [
    :activity(Activity { kind: :work, name: "Air squats", length: 90 }),
    :activity(Activity { kind: :rest, name: "Rest", length: 20 }),
  ]
}

test "comments, blank lines, spacing and a Windows editor's marks make no difference" {
  expect parse("\u{feff}# Easy\r\n\r\nwork \t 5s  Rower  #2 \r\n") == parse("work 5s Rower #2")
}

test "a line after a lone carriage return isn't swallowed" {
  expect parse("work 30s Squats\rrest 10s") == parse("work 30s Squats\nrest 10s")
}

test "a mistake is reported with its line" {
  expect mistake_in("work 5s\n\njog 5s") == (3, :unknown_word)
  expect mistake_in(each("work", "work Squats", "rest 0s", "work 25h")) == (1, :bad_length)
  expect mistake_in("rest up to 1m") == (1, :capped_rest)
  expect mistake_in("work 5s\ntitle Late") == (2, :late_heading)
  expect mistake_in("work 5s \x1b[2J") == (1, :unprintable)
}

test "the end of a length isn't taken for the period's name" {
  line = each("rest 1m 30s", "rest 2m 30 Seconds", "work 1m 30s +5s Row", "work 20s +1m 30s Row")
  expect mistake_in("ladder 2\n {line}") == (2, :split_length)
}

test "an instruction isn't taken for a name" {
  expect mistake_in("ladder 3\n work 20s Burpees +10s") == (2, :stray_growth)
  expect mistake_in("ladder 3\n work 40s -10s Burpees") == (2, :shrinking)
  expect mistake_in("work 20s Burpees +10s") == (1, :stray_growth)
  expect mistake_in("rest 1m 30") == (1, :bare_number)
  expect mistake_in("work 30s Plank (Optional)") == (1, :stray_optional)
  expect mistake_in("circuit Row, Ski (last 1 optional)\n work 10s") == (1, :stray_optional)
}

test "a name that only resembles an instruction is kept" {
  name = each("10 Squats", "400m Run", "Squat +10kg", "Drill #2", "Push-ups (knees optional)")
  expect parse("work 1m {name}").items == [:activity(Activity { kind: :work, name, length: 60 })]
}

test "a comment at the end of a line isn't taken for names" {
  commented = """
    groups Red, Blue # Gold, Pink away
    rounds 2 # was 3
      circuit Row, Ski # corner, by door
        work 10s Go # +5s (optional)
    """
  expect parse(commented) == parse("groups Red, Blue\nrounds 2\n circuit Row, Ski\n  work 10s Go")
}

test "a block needs a count, and lines that line up" {
  expect mistake_in("rounds {each("", "0", "-1", "two")}\n  work 5s") == (1, :bad_count)
  expect mistake_in(each("rounds 2", "ladder 2\nwork 5s")) == (1, :empty_block)
  expect mistake_in("work 5s\n  rest 5s") == (2, :bad_indent)
  expect mistake_in("rounds 2\n    work 5s\n  rest 5s") == (3, :bad_indent)
  expect mistake_in("rounds 2\n  rounds 2\n\t\t\twork 5s") == (3, :bad_indent)
}

test "optional rounds have to be among the rounds" {
  expect mistake_in("rounds 2 {each("3", "optional", "(last 0 optional)")}\n work 5s")
    == (1, :bad_optional)
  expect mistake_in("rounds 2 (last 3 optional)\n work 5s") == (1, :excess_optional)
}

test "only a period in a ladder can grow" {
  expect mistake_in("rounds 2\n  work 5s +5s") == (2, :no_ladder)
  expect mistake_in("ladder 2\n  work 5s +5") == (2, :bad_length)
}

test "groups and stations need names of their own" {
  keyword = each("groups", "circuit")
  expect mistake_in("{keyword} {each("", "A,", "A,,B")}\n  work 5s") == (1, :bad_names)
  expect mistake_in("{keyword} Box jump, Mat, box  JUMP\n  work 5s") == (1, :repeated_name)
}

test "a station can't have the name that's shown for groups without one" {
  expect mistake_in("circuit Rower, {each("wait", "Waited", "TOGETHER")}\n work 5s")
    == (1, :not_a_station)
  expect mistake_in("groups Together\ncircuit Waiter's walk\n work 5s Wait") is none
}

expect mistake_in("circuit A\n rounds 2\n  circuit B\n   work 5s") == (3, :nested_circuit)

fn nested(depth: Size) -> Text {
  List.filled_by(depth, level => "rounds 1\n{" ".repeat(level + 1)}").join("") + "work 5s"
}

expect mistake_in(nested(32)) is none
expect mistake_in(nested(33)) == (33, :too_deep)

test "any text is read or refused" (text: Text) { _ = mistake_in(text) }

test "(optional) marks every round, and a bare count marks none" {
  count = each(1, 4, 1000)
  (note, optional) = each(("", 0), ("(last 1 optional)", 1), ("(optional)", count))
  expect parse("rounds {count} {note}\n work 5s").items[0] is :repeat(repeat, _)
    and repeat == Repeat { pattern: :rounds, count, optional }
}

type Draft =
  | work(Length, growth: Length?, ends_on_key: Bool)
  | rest(Length, growth: Length?)
  | block(Pattern, required: u8, optional: u8, body: List<Draft>)

// Adds the drafts' lines to the text, and returns the items that those lines stand for. Every block
// ends with a rest, so that none is empty.
fn write(edit text: Text, drafts: [Draft], depth: Size, is_in_ladder: Bool) -> List<Item> {
  var items = List<Item>()
  for draft in drafts + [Draft.rest(1, none)] {
    text += "\n{" ".repeat(depth)}"
    match draft {
      :work(length, growth, ends_on_key) => {
        text += "work {if ends_on_key { "up to " } else { "" }}{length}s"
        step = write_growth(edit text, growth, is_in_ladder)
        items.push(:activity(Activity {
          kind: :work,
          name: "Work",
          length,
          growth: step,
          ends_on_key,
        }))
      }
      :rest(length, growth) => {
        text += "rest {length}s"
        step = write_growth(edit text, growth, is_in_ladder)
        items.push(:activity(Activity { kind: :rest, name: "Rest", length, growth: step }))
      }
      :block(pattern, required, optional, body) => if depth < 32 {
        count = max(Int(required) + optional, 1)
        text += "{pattern.name} {count}"
        if optional > 0 { text += " (last {optional} optional)" }
        inner = write(edit text, body, depth + 1, is_in_ladder or pattern is :ladder)
        items.push(:repeat(Repeat { pattern, count, optional }, inner))
      }
    }
  }

  items
}

fn write_growth(edit text: Text, growth: Length?, is_in_ladder: Bool) -> Length? {
  if not is_in_ladder { return none }
  step = try growth
  text += " +{step}s"
  step
}

// The proofs start from these items, so only a test can see a line that's read into the wrong
// round.
test "each line is read into the round that it's written under" (drafts: List<Draft>) {
  var text = ""
  items = write(edit text, drafts, 0, false)
  expect parse(text).items == items
}

test "every kind of line break ends a line, even in a comment" (drafts: List<Draft>) {
  var text = "# Easy"
  items = write(edit text, drafts, 0, false)
  ending = each("\r\n", "\r", "\x0b", "\x0c", "\u{85}", "\u{2028}", "\u{2029}")
  expect parse(text.replace("\n", ending)).items == items
  expect mistake_in("{text}\njog".replace("\n", ending)) == mistake_in("{text}\njog")
}

type Hours = Int where 0 <= it <= 23
type Sixtieths = Int where 0 <= it <= 59

// Writes a length such as "1h5m", "1h 5m" or "1hour 5 minutes".
fn write_length(parts: [(Int, Str)], gap: Str, unit_gap: Str) -> Text {
  var text = ""
  for (count, unit) in parts.filter(part => part.0 > 0) {
    text += if text.is_empty() { "{count}{unit}" } else { "{gap}{count}{unit_gap}{unit}" }
  }

  text
}

test "however a length is spelled, it's read in full or refused" (
  hours: Hours,
  minutes: Sixtieths,
  secs: Sixtieths,
) {
  total = hours * 3600 + minutes * 60 + secs
  if total == 0 { return }
  (h, m, s) = each(("h", "m", "s"), ("hr", "min", "sec"), ("hours", "minutes", "seconds"))
  (gap, unit_gap) = each(("", ""), (" ", ""), (" ", " "))
  length = write_length([(hours, h), (minutes, m), (secs, s)], gap, unit_gap)
  (line, expected) = each(
    ("rest {length} Walk", Activity { kind: :rest, name: "Walk", length: total }),
    ("rest 5s +{length} Walk", Activity { kind: :rest, name: "Walk", length: 5, growth: total }),
  )

  written = parse("ladder 2\n {line}") catch _ {
    expect length.contains(" ")
    return
  }

  expect written.items[0] is :repeat(_, body) and body == [:activity(expected)]
}

test "a name may begin with a number or a distance" {
  name = each("400m run", "30 squats", "10 single-leg hops", "5k")
  expect parse("work 2m {name}").items == [:activity(Activity { kind: :work, name, length: 120 })]
}

type Word = squats | ten | distance | weight | dash | drill | aside | last_set

table spelling(word: Word) -> Str {
  :squats   => "Squats"
  :ten      => "x 10"
  :distance => "Run 400m"
  :weight   => "Bar +10kg"
  :dash     => "Left - right"
  :drill    => "Drill #2"
  :aside    => "(knees optional)"
  :last_set => "(last set optional)"
}

fn phrase(words: [Word]) -> Text { words.map(word => " {spelling(word)}").join("") }

// The line is the second one, and may be in a ladder.
fn inside(pattern: Pattern, line: Str) -> Text { "{pattern.name} 2\n {line}" }

const period_openings: List<Text> = ["work 20s", "work up to 20s", "rest 20s"]

test "a change of length works or is refused, wherever it's written" (
  before: List<Word>,
  after: List<Word>,
  step: Length,
  pattern: Pattern,
) {
  (opening, sign) = (each(period_openings), each("+", "-"))
  length = each("{step}s", "{step / 60}m{step % 60}s")
  text = inside(pattern, "{opening}{phrase(before)} {sign}{length}{phrase(after)}")
  if pattern is :ladder and sign == "+" and before.is_empty() {
    expect parse(text).items is [:repeat(_, [:activity(period)])] and period.growth == step
  } else {
    expect mistake_in(text)?.0 == 2
  }
}

test "a bare number after a length is refused" (number: u64) {
  opening = each(period_openings + ["work 20s +5s"])
  digits = each("{number}", "0{number}{number}")
  expect mistake_in(inside(:ladder, "{opening} {digits}{each("", " # seconds")}"))?.0 == 2
}

test "only rounds and ladders can be marked optional" (
  before: List<Word>,
  after: List<Word>,
  count: u64,
) {
  mark = each("(optional)", "(OPTIONAL)", "(last {count} optional)", "(Last  +{count}\tOptional)")
  name = "{phrase(before)}{each(" ", " Row")}{mark}{phrase(after)}"
  line = each("work 20s{name}", "rest 20s{name}", "circuit{name}, Ski\n  work 5s")
  expect mistake_in(inside(:rounds, line))?.0 == 2
}

test "any other name is read as it's written" (first: Word, others: List<Word>, pattern: Pattern) {
  name = "{spelling(first)}{phrase(others)}"
  expect parse(inside(pattern, "{each(period_openings)} {name}")).items
      is [:repeat(_, [:activity(period)])]
    and period.name == name
    and period.length == 20
    and period.growth is none
}

test "a comment at the end of any line changes nothing" (drafts: List<Draft>, remark: Text) {
  var text = "title Drill #2\ngroups Red, Blue\ncircuit Row, Ski\n work 5s Go"
  _ = write(edit text, drafts, 0, false)
  one_line = unicode.split_where(remark, is_line_break).join(" ")
  comment = each(" #", "\t#\t{one_line}", " # , Gold +5s (optional) # 30")
  expect parse("{text}\n".replace("\n", "{comment}\n")) == parse(text)
}
