// Types into the built program, PROGRAM, on a terminal of its own, and checks what it draws.
import exec
import io
import settings
import system
import tasks
import zone
import extra/tui

// `screen` is a terminal emulator, which the program's output is played on.
type Run { child: exec.Child, screen: tui.Pane }

const patience = 30s

// With 400 seconds more, this is the longest workout that's allowed, in the most periods.
const day_of_rounds = "rounds 860 (optional)\n rounds 100 (optional)\n  work 1s"

const down = "\x1b[B"

// The keys that set a finishing time about this far from now.
fn finish_in(time: Duration) -> Text {
  "f{zone.local(system.time_zone()).format("%H:%M", Clock.now() + time)}\r"
}

fn start(workout: Str) -> Run {
  program = settings.program("PROGRAM") else panic("PROGRAM isn't set")
  options = exec.Start {
    input: :terminal,
    output: :terminal,
    rows: 24,
    columns: 80,
    input_permit: exec.any_input(),
  }

  io.save("class.txt", workout)
  :started(child) = exec.start("{program} class.txt", options) else panic("it didn't start")
  var run = Run { child, screen: tui.Pane.new(80, 24, 0) }
  run.press("", "space start")
  run
}

// Types the keys, and waits for the screen to show the text.
fn Run.press(edit self, keys: Str, text: Str) {
  terminal = Exec.stream(@child, :input) else panic("it has no terminal")
  terminal.add(keys.bytes)
  deadline = Clock.monotonic() + patience
  while not @screen.frame(0).text().contains(text) {
    output = tasks.limit_waits(deadline - Clock.monotonic(), () => terminal.next()) catch _ { none }
    _ = @screen.push(output else panic("it didn't show {text}, but {@screen.frame(0).text()}"))
  }
}

// Quits with these keys, and takes the record out of its folder.
fn Run.finish(take self, keys: Str) -> Text {
  terminal = Exec.stream(@child, :input) else panic("it has no terminal")
  terminal.add(keys.bytes)

  // Read to the end, since it can't end while the terminal's buffer is full.
  while tasks.limit_waits(patience, () => terminal.next()) is not none {}
  if not exec.wait_for_end(@child) is :exited(0) { panic("it didn't end cleanly") }
  [name] = io.list_names("records") else panic("there should be one record")
  record = io.read_text("records/{name}")
  io.remove("records/{name}")
  record
}

fn short_class() {
  var run = start("work up to 8s Squats\nrest 1s")
  run.press(" \r", "Work 0:02")
  run.press("\r", "for finishing early")

  // On a busy machine, the second Enter may take a while to arrive.
  screen = run.screen.frame(0).text()
  work = [2, 3, 4, 5, 6, 7].first_where(count => screen.contains("includes 0:0{8 - count}"))
    else panic("it showed {screen}")
  run.press("", "FINISHED")
  record = run.finish("q")
  if not record.contains("Work 0:0{work} + rest 0:0{9 - work} + paused 0:00 = 0:09") {
    panic("it saved {record}")
  }
}

// A whole day, nearly all of it in optional rounds of one second.
fn longest_class() {
  var run = start("{day_of_rounds}\nwork 400s Stretch")
  run.press(finish_in(3m), "late")
  run.press(" ", "STRETCH")
  dropped = run.finish("qy").count("dropped")
  if dropped != 86_000 { panic("it recorded {dropped} periods as dropped") }
}

// As long a day, in which the coach marks rounds, and then adds time and cuts with the list open.
fn longest_steered_class() {
  var run = start("work 400s Jog\n{day_of_rounds}")
  run.press(finish_in(3m), "late")
  run.press("rd{"{down}p".repeat(150)}", "Round 2/860 · Round 49/100")
  run.press(" +", "Work 0:02")
  run.press(" s", "Round 2/860 · Round 1/100")
  run.press("f\r", "1 optional round dropped")
  record = run.finish("qy")
  if not record.contains("added 0:15; cut 6:") or record.count("dropped by coach") != 100 {
    panic("it saved {record}")
  }
}

// As long a day, in which each press of - brings rounds back.
fn longest_hurried_class() {
  var run = start("work 400s Jog\n{day_of_rounds}")
  run.press(finish_in(3h), "0:00 to spare")
  run.press("  {"-".repeat(20)}r", "Optional rounds")
  run.press("", "0:00 to spare")
  record = run.finish("qy")
  if not record.contains("shortened 5:00") { panic("it saved {record}") }
}

// As long a day, in which one mark prefers nearly every round. At first they're in a round that
// there's no time for.
fn longest_preferred_class() {
  finisher = "rounds 1 (optional)\n  rounds 85000 (optional)\n   work 1s"
  var run = start("work 400s Jog\nrounds 1 (optional)\n work 1000s Row\n {finisher}")
  run.press(finish_in(10m), "to spare")
  run.press("r{down}p", "preferred dropped")
  run.press(" ", "Work 0:02")
  run.press(finish_in(11h), "preferred kept")
  run.press("+".repeat(20), "Work 0:08")
  record = run.finish("qy")
  if not record.contains("added 5:00") { panic("it saved {record}") }
}

fn main() {
  short_class()
  longest_class()
  longest_steered_class()
  longest_hurried_class()
  longest_preferred_class()
}
