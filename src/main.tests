// These tests run the real main on a simulated machine, where waiting takes no time.
import tasks
import extra/tui
import server/scenarios { HostProcess, becomes_true, run_command, start_command, write_file }

fn screen(clock: HostProcess) -> Text {
  var pane = tui.Pane.new(80, 24, 0)
  _ = pane.push(clock.terminal_output().bytes)
  pane.frame(0).text()
}

// Types the keys, and waits for the screen to show the text.
fn press(clock: HostProcess, keys: Str, expected: Str) {
  clock.type_text(keys)
  expect becomes_true(1s, () => screen(clock).contains(expected))
}

fn open(text: Str) -> HostProcess {
  write_file("class.txt", text)
  clock = start_command("class.txt", has_terminal: true)
  press(clock, "", "quit")
  clock
}

fn refusal(arguments: Str) -> Text {
  outcome = run_command(arguments)
  expect outcome.exit_code == 1
  outcome.stderr
}

test "the workout is shown until q or Ctrl-C" with scenarios {
  (key, exit_code) = each(("q", 0), ("\x03", 130))
  scenarios.run(main, autostart: false, () => {
    clock = open("work 45s Squats")
    expect screen(clock).contains("Squats")
    clock.type_text(key)
    expect clock.wait_for_exit(1s) == exit_code
  })
}

test "the bell rings once at the end of each period" with scenarios {
  scenarios.run(main, autostart: false, () => {
    clock = open("work 2s\nrest 2s")
    press(clock, " ", "WORK")
    _ = tasks.sleep(5s)
    expect screen(clock).contains("FINISHED") and clock.terminal_output().count(bell) == 2
  })
}

test "it says why it can't start" with scenarios {
  scenarios.run(main, autostart: false, () => {
    expect refusal("class.txt").contains("can't read the workout")
    write_file("class.txt", "work 5s\nrest a while")
    expect refusal("class.txt").contains("line 2: expected a length")
    write_file("class.txt", "work 5s")
    expect refusal("class.txt").contains("can't use the terminal")
  })
}
