// interval-clock WORKOUT [--records FOLDER]
//
// Runs a workout on a clock that fills the terminal, and saves a record of what was done.
import cli
import io
import screen_io { ScreenIo }
import system
import tasks
import terminal
import zone
import extra/term_ui as ui
import ./app { App, Now }
import ./plan { Plan }
import ./record_file { RecordFile }
import ./saving { SaveQueue }
import ./view
import ./workout

// Runs the workout in the file WORKOUT on a large clock.
data Options {
  workout: cli.File,
  records: cli.File?,  // where to save what was done, instead of ./records
}

Options is cli.Cli { workout as "WORKOUT", records as "--records FOLDER" }

// No file is written except by saving the record.
claim never uses files except [files.read, RecordFile.save]

const bell = "\x07"
const clear_screen = "\x1b[0m\x1b[2J\x1b[H"

type Failure { message: LogLine }

fn now() -> Now { Now { wall: Clock.now(), steady: Clock.monotonic() } }

fn load(path: Path) -> Plan {
  text = io.read_text(path) catch e { fail Failure { message: "can't read the workout: {e}" } }
  written = workout.parse(text) catch mistake {
    fail Failure { message: "line {mistake.line_number}: {mistake.problem.message}" }
  }

  plan.expand(written) catch problem { fail Failure { message: problem.message } }
}

// Runs the view until it ends, and then asks for the last save.
fn run_class(take state: App) -> (App, ui.Ending) {
  // The countdown, the bell and the keys never wait for a disk.
  claim never uses files

  ending = ui.run(edit state, (edit draft, edit provider) => with ui.View = edit provider {
    periods_done = draft.session.done.size
    view.show(edit draft, now(), saving.latest_failure())
    if draft.session.done.size != periods_done { ScreenIo.write(bell) }
    saving.autosave(draft)
  })

  // The class stops here, however long the last save takes.
  state.catch_up(now())
  saving.request_last_save(state)
  if state.start is not none { ScreenIo.write("{clear_screen}Saving the record…") }
  (state, ending)
}

// Takes over the terminal, and puts it back after the last save. Signals are caught until then,
// with no time limit, so that closing the terminal can't cut a slow save short.
fn run_on_screen(edit state: App, folder: Path) -> ui.Ending {
  (ending, received) = terminal.full_screen(forever, screen => {
    // Saving has to be first here, since only the first function stays in main's own task.
    (_, ended) = tasks.all(
      () => saving.save_on_own_thread(folder),
      () => with ScreenIo = screen.io() { run_class(copy state) },
    )
    state = ended.0
    ended.1
  }) catch e {
    fail Failure { message: "can't use the terminal: {e}" }
  }

  // If a signal stopped the program, it exits by that signal once main has returned.
  if received is some(signal) { Signals.exit_with_signal(signal) }
  ending
}

fn run(options: Options) -> ui.Ending {
  local_zone = zone.local(system.time_zone()) catch e { fail Failure { message: "{e}" } }
  folder: Path = if options.records is some(named) { named.path() } else { "records" }
  var state = App.new(load(options.workout.path()), local_zone)
  with SaveQueue = saving.Queue.new() {
    ending = run_on_screen(edit state, folder)
    saving.report_last_save(state) catch e {
      fail Failure {
        message: "can't save the record, so it's printed above: {system.unquoted_line(e.reason)}",
      }
    }

    ending
  }
}

fn main() -> u8 {
  options = cli.read<Options>("interval-clock") catch e { return cli.report(e) }
  ending = run(options) catch failure { return io.report(1, "interval-clock: {failure.message}") }
  match ending {
    :quit => 0
    :interrupted => 130  // as a shell reports Ctrl-C
  }
}
