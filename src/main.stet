// interval-clock WORKOUT [--records FOLDER]
//
// Runs a workout on a clock that fills the terminal, and saves a record of what was done.
import cli
import io
import screen_io { ScreenIo }
import system
import terminal
import zone
import extra/term_ui as ui
import ./app { App, Now }
import ./archive { RecordFile }
import ./plan { Plan }
import ./record
import ./view
import ./workout

// Runs the workout in the file WORKOUT on a large clock.
data Options {
  workout: cli.File,
  records: cli.File?,  // where to save what was done, instead of ./records
}

Options is cli.Cli { workout as "WORKOUT", records as "--records FOLDER" }

// No file is written except by saving the record.
claim never uses files except [files.read, RecordFile.save]

// How long the program has to finish after a signal such as SIGTERM.
const time_to_stop = 5s

// A kill or a power cut loses no more of the record than this.
const save_interval = 5s

const bell = "\x07"

type Failure { message: LogLine }

type State { app: App, file: RecordFile = RecordFile.new(), save_error: Text? = none }

fn now() -> Now { Now { wall: Clock.now(), steady: Clock.monotonic() } }

fn load(path: Path) -> Plan {
  text = io.read_text(path) catch e { fail Failure { message: "can't read the workout: {e}" } }
  written = workout.parse(text) catch mistake {
    fail Failure { message: "line {mistake.line_number}: {mistake.problem.message}" }
  }

  plan.expand(written) catch problem { fail Failure { message: problem.message } }
}

// The class won't wait for a full disk, so the clock runs on after a failure, and tries again.
fn autosave(edit state: State, folder: Path) {
  if ui.every("save", save_interval) and state.app.start is some(start) {
    state.save_error = none
    _ = state.file.save(folder, state.app, start.wall) catch e { state.save_error = "{e}" }
  }

  if state.save_error is some(reason) { ui.label("Not saved: {reason}", style: ui.theme().error) }
}

// Takes over the terminal, runs the view until it ends, and then puts the terminal back.
fn run_on_screen(edit state: State, folder: Path) -> ui.Ending {
  // The countdown, the bell and the keys never wait for a disk.
  claim never uses files

  (ending, received) = terminal.full_screen(time_to_stop, screen => with ScreenIo = screen.io() {
    ui.run(edit state, (edit draft, edit provider) => with ui.View = edit provider {
      periods_done = draft.app.session.done.size
      view.show(edit draft.app, now())
      if draft.app.session.done.size != periods_done { ScreenIo.write(bell) }
      autosave(edit draft, folder)
    })
  }) catch e {
    fail Failure { message: "can't use the terminal: {e}" }
  }

  // If a signal stopped the program, it exits by that signal once main has returned.
  if received is some(signal) { Signals.exit_with_signal(signal) }
  ending
}

fn save_at_end(edit state: State, folder: Path) {
  start = state.app.start else return
  state.app.catch_up(now())
  path = state.file.save(folder, state.app, start.wall) catch e {
    Console.print(record.text(state.app, start.wall))
    fail Failure { message: "can't save the record, so it's printed above: {e}" }
  }

  Console.print("{state.app.session.summary()}\nSaved in {path.display()}")
}

fn run(options: Options) -> ui.Ending {
  local_zone = zone.local(system.time_zone()) catch e { fail Failure { message: "{e}" } }
  folder: Path = if options.records is some(named) { named.path() } else { "records" }
  var state = State { app: App.new(load(options.workout.path()), local_zone) }
  ending = run_on_screen(edit state, folder)
  save_at_end(edit state, folder)
  ending
}

fn main() -> u8 {
  options = cli.read<Options>("interval-clock") catch e { return cli.report(e) }
  ending = run(options) catch failure { return io.report(1, "interval-clock: {failure.message}") }
  match ending {
    :quit => 0
    :interrupted => 130  // as a shell reports Ctrl-C
  }
}
