// Runs the screen with no terminal, for the tests in this folder. A test presses keys and lets time
// pass, and then reads the screen or the record.
import zone
import extra/term_ui as ui
import extra/tui { Color, Style }
import ../app { App, Now }
import ../digits
import ../helpers { plan_of, squeezed }
import ../record
import ../view

pub const escape = "\x1b"
pub const up = "\x1b[A"
pub const down = "\x1b[B"

// The screens that README.md's promises cover, which begin at 40 by 6.
pub type SupportedColumns = Int where 40 <= it <= 100
pub type SupportedRows = Int where 6 <= it <= 24

pub data Gym { state: App, terminal: ui.Session, now: Now }

// The program is opened at 18:00.
pub fn open(text: Str) -> Gym {
  Gym {
    state: App.new(plan_of(text), zone.Zone.new_utc()),
    terminal: ui.Session.new((80, 24)),
    now: Now { wall: Moment.epoch() + 18h, steady: Clock.monotonic() },
  }
}

pub fn started(text: Str) -> Gym {
  var gym = open(text)
  gym.press(" ")
  gym
}

pub fn Gym.press(edit self, keys: Str) {
  @terminal.send_keys(keys)
  _ = @screen()
}

pub fn Gym.wait(edit self, time: Duration) {
  @now = Now { wall: @now.wall + time, steady: @now.steady + time }
  @terminal.advance(time)
  _ = @screen()
}

// Presses the keys this long after the start.
pub fn Gym.press_at(edit self, time: Duration, keys: Str) {
  start = @state.start else panic("the class hasn't started")
  @wait(start.steady + time - @now.steady)
  @press(keys)
}

// Sets the computer's clock, and a finishing time that's this far away.
pub fn Gym.finish_in(edit self, time: Duration) {
  @now.wall = Moment.epoch() + 19h - time
  @press("f19:00\r")
}

pub fn Gym.frame(edit self) -> tui.Frame {
  @terminal.render((edit provider) => with ui.View = edit provider { view.show(edit @state, @now) })
}

pub fn Gym.screen(edit self) -> Text { @frame().text() }

pub fn Gym.shows(edit self, text: Str) -> Bool { squeezed(@screen()).contains(text) }

// The digits take whatever rows the rest of the screen leaves them, so this tries each height.
pub fn Gym.shows_large(edit self, time: Str, min_rows: Int = 5) -> Bool {
  whole = @frame()
  screen = whole.text().lines().map(line => "{line.trim_end()}\n").join("")
  for rows in min_rows..whole.rows {
    var frame = tui.Frame.new((whole.columns - 2, rows))
    digits.draw(edit frame, time, Style {})
    drawn =
      frame.text().lines().filter(line => not line.is_blank()).map(line => " {line.trim_end()}\n")
    if screen.contains(drawn.join("")) { return true }
  }

  false
}

pub fn Gym.shows_countdown(edit self, time: Str) -> Bool {
  @screen().lines().any(line => line.trim() == time) or @shows_large(time, min_rows: 3)
}

pub fn Gym.has_red_digits(edit self) -> Bool {
  @frame().runs().any(row => row.any(run => run.text.contains("█") and run.style.color == :red))
}

// The color of the first text on the screen that has this in it.
pub fn Gym.color_of(edit self, text: Str) -> Color? {
  @frame().runs().flat_map(row => row).first_where(run => run.text.contains(text))?.style.color
}

// The line of the list that has the pointer, or nothing if none has.
pub fn Gym.picked(edit self) -> Text {
  lines = @screen().lines().filter_map(line => line.strip_prefix(" > ").map(rest => "{rest}"))
  squeezed(lines.join(" "))
}

// The word that follows each group's name on the screen.
pub fn Gym.places(edit self, groups: [Text]) -> List<Text> {
  words = @screen().words().map(word => "{word}")
  groups.filter_map(group => words.find("{group}:").map(at => words[at + 1]))
}

// The words of the line about the finishing time, which is 19:00.
pub fn Gym.finish_line(edit self) -> List<Text> {
  lines = @screen().lines().map(line => "{line}").filter(line => line.contains("19:00"))
  lines.join(" ").words().map(word => "{word}")
}

// The names of the periods that aren't dropped.
pub fn Gym.kept(self) -> Text {
  class = @state.session
  var names = List<Text>()
  for index, period in class.plan.periods {
    if not class.dropped.covers[index] { names.push(period.name) }
  }

  names.join(" ")
}

pub fn Gym.has_recorded(self, text: Str) -> Bool { squeezed(record.text(@state)).contains(text) }
