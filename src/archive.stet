// Keeps a class's record in a file of its own, which is named for when the class began.
import io
import ./app { App }
import ./record

// `name` is set once this class has a file.
pub type RecordFile { name: Text? = none }

pub fn RecordFile.new() -> RecordFile { RecordFile {} }

fn path_in(folder: Path, name: Str) -> Path { "{folder}/{name}" }

// Returns where the record is.
pub fn RecordFile.save(edit self, folder: Path, state: App, start: Moment) -> Path {
  // The only file that's ever replaced is the one that this class created.
  claim never uses files except [io.make_folders, io.save_new, io.save]
  claim before io.save(path, _, _) { old @name is some(own) and path == path_in(folder, own) }
  claim @name == old @name or (last create returned fresh and @name == fresh)

  claim if succeeds { io.save returned _ or create returned _ }

  text = record.text(state, start)
  io.make_folders(folder)
  if @name is some(name) {
    io.save(path_in(folder, name), text)
    return path_in(folder, name)
  }

  created = create(folder, state.local_zone.format("%Y-%m-%d-%H%M", start), text)
  @name = created
  path_in(folder, created)
}

// Saves the text under a name that no other class has, and returns that name.
fn create(folder: Path, stem: Str, text: Str) -> Text {
  claim if succeeds {
    last io.save_new(path, saved) returned _
      and path == path_in(folder, result)
      and saved == text.bytes
  }

  var name = "{stem}.txt", attempt = 1
  loop {
    io.save_new(path_in(folder, name), text) catch io.Error { reason: :exists, .. } {
      attempt += 1
      name = "{stem}-{attempt}.txt"
      continue
    }

    return name
  }
}
