// interval-clock WORKOUT
//
// Runs a workout on a clock that fills the terminal.
import cli
import io
import screen_io { ScreenIo }
import system
import terminal
import zone
import extra/term_ui as ui
import ./app { App, Now }
import ./plan { Plan }
import ./view
import ./workout

// Runs the workout in the file WORKOUT on a large clock.
data Options { workout: cli.File }

Options is cli.Cli { workout as "WORKOUT" }

// How long the program has to finish after a signal such as SIGTERM.
const time_to_stop = 5s

const bell = "\x07"

type Failure { message: LogLine }

fn now() -> Now { Now { wall: Clock.now(), steady: Clock.monotonic() } }

fn load(path: Path) -> Plan {
  text = io.read_text(path) catch e { fail Failure { message: "can't read the workout: {e}" } }
  written = workout.parse(text) catch mistake {
    fail Failure { message: "line {mistake.line_number}: {mistake.problem.message}" }
  }

  plan.expand(written) catch problem { fail Failure { message: problem.message } }
}

// Takes over the terminal, runs the view until it ends, and then puts the terminal back.
fn run_on_screen(edit state: App) -> ui.Ending {
  (ending, received) = terminal.full_screen(time_to_stop, screen => with ScreenIo = screen.io() {
    ui.run(edit state, (edit draft, edit provider) => with ui.View = edit provider {
      periods_done = draft.session.done.size
      view.show(edit draft, now())
      if draft.session.done.size != periods_done { ScreenIo.write(bell) }
    })
  }) catch e {
    fail Failure { message: "can't use the terminal: {e}" }
  }

  // If a signal stopped the program, it exits by that signal once main has returned.
  if received is some(signal) { Signals.exit_with_signal(signal) }
  ending
}

fn run(options: Options) -> ui.Ending {
  local_zone = zone.local(system.time_zone()) catch e { fail Failure { message: "{e}" } }
  var state = App.new(load(options.workout.path()), local_zone)
  run_on_screen(edit state)
}

fn main() -> u8 {
  options = cli.read<Options>("interval-clock") catch e { return cli.report(e) }
  ending = run(options) catch failure { return io.report(1, "interval-clock: {failure.message}") }
  match ending {
    :quit => 0
    :interrupted => 130  // as a shell reports Ctrl-C
  }
}
