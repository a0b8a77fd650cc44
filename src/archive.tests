import system { FakeDisk }
import zone
import ./app { Now }
import ./plan
import ./workout

with Fs, Disk, FileInfo, FileControl = FakeDisk.new()

type Class { title: Text, state: App, now: Now, file: RecordFile = RecordFile.new() }

// All of these classes start in the same minute, so they all want the same name.
fn started(title: Str) -> Class {
  now = Now { wall: Moment.epoch(), steady: Clock.monotonic() }
  var state = App.new(plan.expand(workout.parse("title {title}\nwork 20s")), zone.Zone.new_utc())
  state.begin(now)
  Class { title, state, now }
}

fn Class.text(self) -> Text { record.text(@state, Moment.epoch()) }

fn Class.run_and_save(edit self) -> Path {
  @now.steady += 5s
  @state.catch_up(@now)
  @file.save("records", @state, Moment.epoch())
}

type Which = Int where 0 <= it <= 1
type Step = save(Which) | annotate(u8) | move_away(u8)

test "a save changes no file that someone else wrote last" (steps: List<Step>) {
  var classes = [started("Early"), started("Late")]

  // For each file, who wrote it last and what they wrote.
  var files = Map<Text, (Text, Text)>()
  for step in steps.first_items(16) {
    names = files.keys()
    match step {
      :save(which) => {
        edit class = classes[which]
        name = "{class.run_and_save().display().trim_prefix("records/")}"
        if files.get(name) is some((author, _)) { expect author == class.title }
        files[name] = (class.title, class.text())
        expect files.count((_, file) => file.0 == class.title) == 1
      }
      :annotate(_) | :move_away(_) if names.is_empty() => {}
      :annotate(choice) => {
        name = names[choice % names.size]
        text = "{io.read_text("records/{name}")}A note\n"
        io.save("records/{name}", text)
        files[name] = ("Coach", text)
      }
      :move_away(choice) => {
        name = names[choice % names.size]
        io.remove("records/{name}")
        _ = files.swap_remove(name)
      }
    }

    for name, (_, text) in files { expect io.read_text("records/{name}") == text }
  }
}

test "a class keeps its file through saves that fail" {
  var class = started("Early")
  first = class.run_and_save().display()
  simulate(() => {
    for _ in 0..2 {
      _ = class.run_and_save() catch _ { continue }
    }
  })

  expect class.run_and_save().display() == first
  expect io.read_text("records/1970-01-01-0000.txt") == class.text()
}
