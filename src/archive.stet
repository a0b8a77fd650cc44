// Keeps a class's record in a file of its own, which is named for when the class began.
import io
import ./app { App }
import ./record

// `name` is set once this class has a file.
pub type RecordFile { name: Text? = none }

pub fn RecordFile.new() -> RecordFile { RecordFile {} }

// Returns where the record is.
pub fn RecordFile.save(edit self, folder: Path, state: App, start: Moment) -> Path {
  text = record.text(state, start)
  io.make_folders(folder)
  if @name is some(name) {
    io.save("{folder}/{name}", text)
    return "{folder}/{name}"
  }

  created = create(folder, state.local_zone.format("%Y-%m-%d-%H%M", start), text)
  @name = created
  "{folder}/{created}"
}

// Saves the text under a name that no other class has, and returns that name.
fn create(folder: Path, stem: Str, text: Str) -> Text {
  var name = "{stem}.txt", attempt = 1
  loop {
    io.save_new("{folder}/{name}", text) catch io.Error { reason: :exists, .. } {
      attempt += 1
      name = "{stem}-{attempt}.txt"
      continue
    }

    return name
  }
}
