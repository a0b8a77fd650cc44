import file_details
import system { FakeDisk }
import unix
import zone
import ./app { Now }
import ./helpers { plan_of }

with Fs, Disk, FileInfo, FileControl = FakeDisk.new()

type Class { title: Text, state: App, now: Now, file: RecordFile = RecordFile.new() }

// All of these classes start in the same minute, so they all want the same name.
fn started(title: Str) -> Class {
  now = Now { wall: Moment.epoch(), steady: Clock.monotonic() }
  var state = App.new(plan_of("title {title}\nwork 20s"), zone.Zone.new_utc())
  state.begin(now)
  Class { title, state, now }
}

fn Class.text(self) -> Text { record.text(@state) }

fn Class.run_and_save(edit self) -> Path {
  @now.steady += 5s
  @state.catch_up(@now)
  @file.save("records", @state)
}

type Which = Int where 0 <= it <= 1
type Step = save(Which) | annotate(u8) | move_away(u8)

test "a save changes no file that someone else wrote last" (steps: List<Step>) {
  var classes = [started("Early"), started("Late")]

  // For each file, who wrote it last and what they wrote.
  var files = Map<Text, (Text, Text)>()
  for step in steps.first_items(16) {
    names = files.keys()
    match step {
      :save(which) => {
        edit class = classes[which]
        name = "{class.run_and_save().display().trim_prefix("records/")}"
        if files.get(name) is some((author, _)) { expect author == class.title }
        files[name] = (class.title, class.text())
        expect files.count((_, file) => file.0 == class.title) == 1
      }
      :annotate(_) | :move_away(_) if names.is_empty() => {}
      :annotate(choice) => {
        name = names[choice % names.size]
        text = "{io.read_text("records/{name}")}A note\n"
        io.save("records/{name}", text)
        files[name] = ("Coach", text)
      }
      :move_away(choice) => {
        name = names[choice % names.size]
        io.remove("records/{name}")
        _ = files.swap_remove(name)
      }
    }

    for name, (_, text) in files { expect io.read_text("records/{name}") == text }
  }
}

test "a class keeps its file through saves that fail" {
  var class = started("Early")
  first = class.run_and_save().display()
  simulate(() => {
    for _ in 0..2 {
      _ = class.run_and_save() catch _ { continue }
    }
  })

  expect class.run_and_save().display() == first
  expect io.read_text("records/1970-01-01-0000.txt") == class.text()
}

type Intruder = link_to_record | link_to_nothing | link_outside | link_to_folder | folder | pipe

fn plant(intruder: Intruder, place: Path) {
  match intruder {
    :link_to_record => file_details.make_symlink("moved.txt", place)
    :link_to_nothing => file_details.make_symlink("nothing.txt", place)
    :link_outside => file_details.make_symlink("../outside.txt", place)
    :link_to_folder => file_details.make_symlink(".", place)
    :folder => io.make_folders(place)
    :pipe => file_details.make_pipe(place, 0o644)
  }
}

// From the fourth save on the class is over, so the record that's moved is the same as the next.
test "whatever takes the record's place stays as it is, and the next free name is used" (
  intruders: List<Intruder>,
) {
  var class = started("Early"), planted = List<(Path, unix.Metadata?)>()
  io.save("outside.txt", "Outside")
  var place = class.run_and_save()
  for index, intruder in intruders.first_items(6) {
    moved = class.text()
    io.rename(place, "records/moved.txt")
    plant(intruder, place)
    planted.push((place, file_details.metadata(place, follow: false)))

    place = class.run_and_save()
    expect place.display() == "records/1970-01-01-0000-{index + 2}.txt"
    expect io.read_text(place) == class.text() and io.read_text("records/moved.txt") == moved
    expect io.read_text("outside.txt") == "Outside" and not io.exists("records/nothing.txt")
    for (path, before) in planted { expect file_details.metadata(path, follow: false) == before }
  }
}
