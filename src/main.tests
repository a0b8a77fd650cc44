// These tests run the real main on a simulated machine, where waiting takes no time.
import file_details
import sim
import tasks
import time
import extra/tui
import server/scenarios {
  DiskFault, HostProcess, becomes_true, main_host, read_file, remove_file, run_command,
  set_disk_fault, start_command, write_file,
}
import ./helpers { squeezed }
import ./seconds

fn screen(clock: HostProcess, columns: Int = 80, rows: Int = 24) -> Text {
  var pane = tui.Pane.new(columns, rows, 0)
  _ = pane.push(clock.terminal_output().bytes)
  pane.frame(0).text()
}

// Types the keys, and waits for the screen to show the text.
fn press(clock: HostProcess, keys: Str, expected: Str) {
  clock.type_text(keys)
  expect becomes_true(1s, () => screen(clock).contains(expected))
}

fn open(text: Str) -> HostProcess {
  write_file("class.txt", text)
  clock = start_command("class.txt", has_terminal: true)
  press(clock, "", "quit")
  clock
}

// Presses Space, and returns when that was.
fn begin(clock: HostProcess) -> MonotonicTime {
  clock.type_text(" ")
  Clock.monotonic()
}

fn wait_until(time: MonotonicTime) { _ = tasks.sleep(time - Clock.monotonic()) }

fn refusal(arguments: Str) -> Text {
  outcome = run_command(arguments)
  expect outcome.exit_code == 1
  outcome.stderr
}

// The name of the record of a class that starts now, without its ending.
fn record_name() -> Text { zone.format("%Y-%m-%d-%H%M", Clock.now()) }

fn record_stem() -> Text { "records/{record_name()}" }

fn saved(path: Str) -> Text { read_file(path) else panic("{path} wasn't saved") }

fn record_has(path: Str, text: Str) -> Bool { squeezed(saved(path)).contains(text) }

// Running a class

test "it says why it can't start" with scenarios {
  scenarios.run(main, autostart: false, () => {
    expect refusal("class.txt").contains("can't read the workout")
    write_file("class.txt", "work 5s\nrest a while")
    expect refusal("class.txt").contains("line 2: expected a length")
    write_file("class.txt", "ladder 3\n work 20s Burpees +10s")
    expect refusal("class.txt").contains("line 2: only one +length can go in a period, right after")
    write_file("class.txt", "work 5s")
    expect refusal("class.txt").contains("can't use the terminal")
  })
}

test "it needs a workout, with some work or rest in it" with scenarios {
  scenarios.run(main, autostart: false, () => {
    expect run_command("").exit_code == 2
    write_file("class.txt", "title Day off")
    expect refusal("class.txt").contains("the workout has no work or rest in it")
  })
}

test "the workout is shown until q or Ctrl-C" with scenarios {
  (key, exit_code) = each(("q", 0), ("\x03", 130))
  scenarios.run(main, autostart: false, () => {
    clock = open("work 45s Squats")
    expect screen(clock).contains("Squats")
    clock.type_text(key)
    expect clock.wait_for_exit(1s) == exit_code
  })
}

test "the bell rings once at the end of each period" with scenarios {
  scenarios.run(main, autostart: false, () => {
    clock = open("work 2s\nrest 2s")
    press(clock, " ", "WORK")
    _ = tasks.sleep(5s)
    expect screen(clock).contains("FINISHED") and clock.terminal_output().count(bell) == 2
  })
}

test "the bell rings when a key ends a period, and not for one that's dropped" with scenarios {
  scenarios.run(main, autostart: false, () => {
    clock =
      open("work up to 20s Run\nwork 20s Row\nrounds 1 (optional)\n work 5s Ski\nwork 10s Plank")
    path = "{record_stem()}.txt"
    press(clock, "rdr", "Ski (dropped)")
    start = begin(clock)
    for (time, keys, bells_before, bells_after) in [
      (500ms, "\r", 0, 0),
      (2500ms, "\r", 0, 1),
      (4500ms, "s", 1, 2),
      (5500ms, "-", 2, 2),
      (7950ms, "", 2, 3),
      (20s, "q", 3, 3),
    ] {
      wait_until(start + time)
      expect clock.terminal_output().count(bell) == bells_before
      clock.type_text(keys)
      wait_until(start + time + 150ms)
      expect clock.terminal_output().count(bell) == bells_after
    }

    expect clock.wait_for_exit(1s) == 0
    expect record_has(path, "Run up to 0:20 0:02 0:02 Row 0:20 0:02 cut 0:18")
    expect record_has(path, "Ski 0:05 - Round 1/1 dropped by coach")
    expect record_has(path, "Plank 0:10 0:04 shortened 0:06")
  })
}

test "a class that starts late ends by its finishing time, with its required rest" with scenarios {
  (late, work, dropped) = each((9500ms, "0:40", 1), (10500ms, "0:30", 2))
  scenarios.run(main, autostart: false, () => {
    finish = Moment.epoch() + (Clock.now() - Moment.epoch()).round_up(1m) + 1m
    _ = tasks.sleep(finish - 1m + late - Clock.now())
    clock = open("rounds 5 (last 4 optional)\n work 10s\nrest 10s")
    path = "{record_stem()}.txt"
    press(clock, "f{zone.format("%H:%M", finish)}\r ", "WORK")
    _ = tasks.sleep(finish - Clock.now())
    clock.type_text("q")
    expect clock.wait_for_exit(1s) == 0
    expect saved(path).contains("Finished\nWork {work} + rest 0:10 + paused 0:00")
    expect saved(path).count("dropped") == dropped
  })
}

const readme: Str = embed "../README.md"
const short_workout: Str = embed "../workouts/short.txt"

fn readme_shows(text: Str) -> Bool {
  readme.contains(
    text.lines().map(line => if line.is_empty() { "\n" } else { "    {line}\n" }).join("")
  )
}

test "README.md's first class runs as it's shown" with scenarios {
  scenarios.run(main, autostart: false, () => {
    start = time.parse("2027-03-01T18:10:20Z") else panic("that isn't a moment")
    _ = tasks.sleep(start - 10s - Clock.now())
    clock = open(short_workout)
    _ = tasks.sleep(start - 900ms - Clock.now())
    line = "Finish by 18:15 · 1 optional round dropped · 0:40 to spare"
    press(clock, "f18:15\r", line)
    _ = tasks.sleep(start - Clock.now())
    press(clock, " ", "Red: together → Rower")
    _ = tasks.sleep(4m)
    press(clock, "", "FINISHED")
    clock.type_text("q")
    expect clock.wait_for_exit(1s) == 0
    expect readme_shows(short_workout) and readme_shows(line)
    expect readme_shows(saved("records/2027-03-01-1810.txt"))
  })
}

// When and where the record is saved

test "the record is saved however the class is ended" with scenarios {
  keys = each("qy", "\x03", "")
  scenarios.run(main, autostart: false, () => {
    clock = open("work 1m")
    path = "{record_stem()}.txt"
    press(clock, " ", "WORK")
    _ = tasks.sleep(7200ms)
    if keys.is_empty() { clock.signal(:term) } else { clock.type_text(keys) }
    expect clock.wait_for_exit(1s) is not none
    expect saved(path).contains("= 0:07 elapsed") and clock.stdout().contains("Saved in {path}")
  })
}

test "a kill loses only the last few seconds" with scenarios {
  scenarios.run(main, autostart: false, () => {
    clock = open("work 1m")
    path = "{record_stem()}.txt"
    press(clock, " ", "WORK")
    _ = tasks.sleep(12s)
    clock.signal(:kill)
    expect saved(path).contains("= 0:09 elapsed")
  })
}

test "a class that never began leaves no record" with scenarios {
  scenarios.run(main, autostart: false, () => {
    clock = open("work 1m")
    _ = tasks.sleep(6s)
    clock.type_text("q")
    expect clock.wait_for_exit(1s) == 0 and read_file("{record_stem()}.txt") is none
  })
}

test "--records chooses the folder" with scenarios {
  scenarios.run(main, autostart: false, () => {
    write_file("class.txt", "work 1m")
    clock = start_command("class.txt --records gym/records", has_terminal: true)
    press(clock, " ", "WORK")
    clock.type_text("qy")
    expect clock.wait_for_exit(1s) == 0 and saved("gym/{record_stem()}.txt").contains("Stopped")
  })
}

// Sharing the folder with other classes and people

test "classes that start together each keep their own record" with scenarios {
  scenarios.run(main, autostart: false, () => {
    clocks = [open("title Early\nwork 1m"), open("title Late\nwork 1m")]
    stem = record_stem()
    write_file("{stem}.txt", "Before")
    for clock in clocks { clock.type_text(" qy") }
    for clock in clocks { expect clock.wait_for_exit(1s) == 0 }
    titles = ["", "-2", "-3"].map(ending => "{saved("{stem}{ending}.txt").lines()[0]}")
    expect titles.sorted() == ["Before", "Early", "Late"]
  })
}

test "classes that run side by side go on saving to their own files, until a hangup"
    with scenarios {
  scenarios.run(main, autostart: false, () => {
    clocks = [open("title Early\nwork 1m"), open("title Late\nwork 1m")]
    stem = record_stem()
    write_file("{stem}.txt", "Before")
    for clock in clocks { clock.type_text(" ") }
    _ = tasks.sleep(12500ms)
    for clock in clocks { clock.signal(:hup) }
    for clock in clocks { expect clock.wait_for_exit(1s) is not none }
    records = ["-2", "-3"].map(ending => saved("{stem}{ending}.txt")).sorted()
    expect records[0].starts_with("Early") and records[1].starts_with("Late")
    expect records.all(text => text.contains("= 0:12 elapsed"))
    expect saved("{stem}.txt") == "Before" and read_file("{stem}-4.txt") is none
  })
}

test "a note that's added to the record isn't lost while the clock is still open" with scenarios {
  scenarios.run(main, autostart: false, () => {
    clock = open("work 2s")
    stem = record_stem()
    press(clock, " ", "WORK")
    _ = tasks.sleep(6s)
    original = saved("{stem}.txt")
    write_file("{stem}.txt", "{original}Sam hurt a knee\n")
    _ = tasks.sleep(11s)
    clock.type_text("q")
    expect clock.wait_for_exit(1s) == 0
    expect saved("{stem}.txt") == "{original}Sam hurt a knee\n"
    expect saved("{stem}-2.txt") == original and read_file("{stem}-3.txt") is none
  })
}

// Renames the record to moved.txt, and leaves a link to the target, or else a folder.
fn displace(place: Path, target: Path?) {
  main_host().run_function(() => {
    io.rename(place, "records/moved.txt")
    if target is some(name) {
      file_details.make_symlink(name, place)
    } else {
      io.make_folders(place)
    }
  })
}

fn kind_at(path: Path) -> system.FileKind? {
  main_host().run_function(() => file_details.metadata(path, follow: false)?.kind)
}

test "a link or a folder in the record's place is left alone, and saving goes on" with scenarios {
  target: Path? = each(some("moved.txt"), some("nothing.txt"), none)
  scenarios.run(main, autostart: false, () => {
    clock = open("work 1m Row")
    stem = record_stem()
    place: Path = "records/{record_name()}.txt"
    start = begin(clock)
    wait_until(start + 5500ms)
    displace(place, target)
    moved = saved("records/moved.txt")
    while Clock.monotonic() < start + 16500ms {
      expect not screen(clock).contains("Not saved")
      _ = tasks.sleep(1s)
    }

    clock.signal(:hup)
    expect clock.wait_for_exit(1s) is not none and record_has("{stem}-2.txt", "Row 1:00 0:16")
    expect saved("records/moved.txt") == moved and read_file("records/nothing.txt") is none
    expect kind_at(place) == if target is none { :folder } else { :link }
  })
}

test "a link or a folder that appears in the middle of a save doesn't make it fail" with scenarios {
  target: Path? = each(some("moved.txt"), none)
  operation = each(1..=30)
  scenarios.run(main, autostart: false, () => {
    clock = open("work 1m Row")
    stem = record_stem()
    place: Path = "records/{record_name()}.txt"
    wait_until(begin(clock) + 6500ms)
    (exit_code, displaced) = sim.pause_at_file_operation(
      operation,
      1m,
      () => {
        clock.type_text("qy")
        clock.wait_for_exit(1m)
      },
      _ => displace(place, target),
    )

    if operation == 30 { expect displaced is none }  // So no operation was left out.

    // The last record is in just one place. `io.update` replaces a link that comes in the instant
    // before its rename, so that may be the old one.
    paths: List<Text> = ["{stem}-2.txt", "records/moved.txt"]
      + if kind_at(place) == :file { ["{stem}.txt"] } else { [] }
    expect exit_code == 0
    expect paths.count(path => (read_file(path) else "").contains("= 0:06 elapsed")) == 1
  })
}

// A disk that fails

test "whatever fails, an older record is left alone and the new one is never torn" with scenarios {
  scenarios.run(main, autostart: false, () => {
    clock = open("work 1s Jump")
    stem = record_stem()
    write_file("{stem}.txt", "Before")
    press(clock, " ", "JUMP")

    // The last save creates the file if it comes before the first autosave, and else replaces it.
    is_after_autosave = each(false, true)
    _ = tasks.sleep(if is_after_autosave { 6s } else { 2s })
    simulate(() => {
      clock.type_text("q")
      _ = clock.wait_for_exit(1m)
    })

    expect saved("{stem}.txt") == "Before"
    if is_after_autosave or clock.exit_code() == 0 or read_file("{stem}-2.txt") is not none {
      expect saved("{stem}-2.txt").ends_with("0:00  Jump       0:01  0:01\n")
    }
  })
}

test "on a full disk the clock runs on, and the record is printed" with scenarios {
  scenarios.run(main, autostart: false, () => {
    clock = open("work 8s")
    main_host().edit_disk(disk => disk.free_bytes = 0)
    press(clock, " ", "WORK")
    _ = tasks.sleep(9s)
    expect screen(clock).contains("Not saved") and screen(clock).contains("FINISHED")
    clock.type_text("q")
    expect clock.wait_for_exit(1s) == 1 and clock.stdout().contains("Planned  Done")
  })
}

test "if --records names the workout, that's left alone and the record is printed" with scenarios {
  scenarios.run(main, autostart: false, () => {
    write_file("class.txt", "work 1m Row")
    clock = start_command("class.txt --records class.txt", has_terminal: true)
    press(clock, "", "quit")
    wait_until(begin(clock) + 6500ms)
    lines = screen(clock).lines().map(line => "{line}")
    expect lines[0].contains("0:54 to go") and lines[22].starts_with(" space pause")
    expect lines[23].starts_with("Not saved")
    clock.type_text("qy")
    expect clock.wait_for_exit(1s) == 1 and squeezed(clock.stdout()).contains("Row 1:00 0:06")
    expect saved("class.txt") == "work 1m Row"
  })
}

test "a failed save leaves room for the countdown and a question at 40 by 6" with scenarios {
  scenarios.run(main, autostart: false, () => {
    clock = open("groups Red, Blue\ncircuit Row\n work 20s Pull")
    main_host().edit_disk(disk => disk.free_bytes = 0)
    press(clock, " fsoon\r", "Type a time")
    clock.resize(40, 6)
    _ = tasks.sleep(6500ms)
    for text in ["PULL", "0:14", "Type a time", "): soon", "Not saved"] {
      expect screen(clock, 40, 6).contains(text)
    }
  })
}

test "saving starts again once the disk has room" with scenarios {
  scenarios.run(main, autostart: false, () => {
    clock = open("work 8s")
    path = "{record_stem()}.txt"
    main_host().edit_disk(disk => disk.free_bytes = 0)
    press(clock, " ", "WORK")
    _ = tasks.sleep(6s)
    expect screen(clock).contains("Not saved")
    main_host().edit_disk(disk => disk.free_bytes = 1_000_000)
    _ = tasks.sleep(5s)
    expect not screen(clock).contains("Not saved") and saved(path).contains("= 0:08 elapsed")
  })
}

// A slow disk

test "on a slow disk the countdown moves every second, and Enter counts on time" with scenarios {
  delay = each(1s, 2s)
  scenarios.run(main, autostart: false, () => {
    clock = open("work up to 30s Row\nrest 10s")
    stem = record_stem()
    set_disk_fault(:slow(delay))
    start = begin(clock)
    for second in 0..=14 {
      wait_until(start + 1s * second + 500ms)
      expect screen(clock).contains("0:{40 - second} to go")
      if second == 10 { clock.type_text("\r") }
    }

    clock.type_text("qy")
    expect clock.wait_for_exit(1m) == 0 and read_file("{stem}-2.txt") is none
    expect record_has("{stem}.txt", "Row up to 0:30 0:10 0:10 Rest 0:10 0:04 gained 0:20")
    expect record_has("{stem}.txt", "Work 0:10 + rest 0:04 + paused 0:00 = 0:14 elapsed")
  })
}

test "on a slow disk an Enter in a period's last second isn't lost" with scenarios {
  scenarios.run(main, autostart: false, () => {
    clock = open("work up to 11s Row\nwork up to 1m Run\nrest 10s")
    path = "{record_stem()}.txt"
    set_disk_fault(:slow(1s))
    wait_until(begin(clock) + 10500ms)
    clock.type_text("\rqy")
    expect clock.wait_for_exit(1m) == 0 and record_has(path, "Row up to 0:11 0:10")
  })
}

type SyncTime = Int where 1 <= it <= 9000  // in milliseconds

table Key  | typed: Str {
  nothing  | ""
  pause    | " "
  done     | "\r"
  add      | "+"
  take_off | "-"
  cut      | "s"
}

type Exit = quit | interrupt | terminate | hang_up

// Each second's screen below the heading, with the bells so far, and the record below its date.
data Seen { seconds: List<(Text, Int)>, record: Text }

// Presses a key in each second. A disk that has hung comes back long after the class is ended.
fn watch_class(disk: DiskFault, keys: [Key], exit: Exit) -> Seen {
  clock = open("rounds 9\n work up to 4s Row\n rest 2s")
  path = "{record_stem()}.txt"
  set_disk_fault(disk, optional: true)
  start = begin(clock)
  var seconds = List<(Text, Int)>()
  for second in 0..12 {
    wait_until(start + 1s * second + 500ms)
    seconds.push((screen(clock).lines()[1..].join("\n"), clock.terminal_output().count(bell)))
    if keys.get(second) is some(key) { clock.type_text(key.typed) }
  }

  match exit {
    :quit => clock.type_text("qy")
    :interrupt => clock.type_text("\x03")
    :terminate => clock.signal(:term)
    :hang_up => clock.signal(:hup)
  }

  _ = clock.wait_for_exit(20s)
  set_disk_fault(:ok)
  expect clock.wait_for_exit(1m) is not none and clock.stdout().contains("Saved in {path}")
  record = saved(path).lines()[2..].join("\n")
  remove_file(path)
  Seen { seconds, record }
}

test "however slow the disk is, the class and its record are as they are on a quick one" (
  sync_time: SyncTime?,
  keys: List<Key>,
  exit: Exit,
) with scenarios {
  scenarios.run(main, autostart: false, () => {
    expected = watch_class(:ok, keys, exit)
    disk: DiskFault = if sync_time is some(ms) {
      :slow(Duration.from_ms(ms))
    } else {
      :stalled("records")
    }

    expect watch_class(disk, keys, exit) == expected
  })
}

test "a slow disk gets newer records, and doesn't fall further and further behind" with scenarios {
  scenarios.run(main, autostart: false, () => {
    clock = open("work 2m")
    path = "{record_stem()}.txt"
    set_disk_fault(:slow(4s))
    start = begin(clock)
    var latest = 0
    for second in 1..100 {
      wait_until(start + 1s * second + 500ms)
      text = read_file(path) else ""
      elapsed = List
          .filled_by(second + 1, i => i)
          .first_where(count => text.contains("= {seconds.format(count)} "))
        else 0
      expect max(latest, second - 30) <= elapsed
      latest = elapsed
    }
  })
}

test "a quit waits for a slow save even through a hangup, and says if it failed" with scenarios {
  is_full = each(false, true)
  scenarios.run(main, autostart: false, () => {
    clock = open("work 1m")
    path = "{record_stem()}.txt"
    set_disk_fault(:slow(9s))
    wait_until(begin(clock) + 7500ms)
    press(clock, "qy", "Saving the record")
    if is_full { main_host().edit_disk(disk => disk.free_bytes = 0) }
    clock.signal(:hup)
    expect clock.wait_for_exit(2m) is not none
    expect clock.stderr().contains("can't save the record") == is_full
    expect (if is_full { clock.stdout() } else { saved(path) }).contains("= 0:07 elapsed")
  })
}
