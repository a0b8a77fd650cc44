// Keeps a class's record in a file of its own, which is named for when the class began.
import file_details
import io
import ./app { App }
import ./record

pub type RecordFile {
  // This is set once the class has a file.
  name: Text? = none,
  // What the class left in that file. A save that failed may have left the old text or the new.
  versions: List<Frozen<List<u8>>> = [],
}

type ChangedByOthers {}

pub fn RecordFile.new() -> RecordFile { RecordFile {} }

fn path_in(folder: Path, name: Str) -> Path { "{folder}/{name}" }

// Returns where the record is. If someone else has changed the class's file, that's a new one.
pub fn RecordFile.save(edit self, folder: Path, state: App) -> Path {
  proved require state.start is not none

  // The only file that's ever replaced is the one that this class created.
  claim never uses files except [file_details.metadata, io.make_folders, io.save_new, io.update]
  claim before io.update(path, _, _, _) { old @name is some(own) and path == path_in(folder, own) }
  claim @name == old @name or (last create returned fresh and @name == fresh)

  claim if succeeds { io.update returned _ or create returned _ }

  text = record.text(state)
  io.make_folders(folder)
  if @name is some(name) and replace_own(path_in(folder, name), text.bytes, edit @versions) {
    return path_in(folder, name)
  }

  created = create(folder, state.local_zone.format("%Y-%m-%d-%H%M", state.started_at()), text)
  @name = created
  @versions = [Frozen.of(copy text.bytes)]
  path_in(folder, created)
}

// Returns false, and leaves it alone, if what's there is anything but an ordinary file that holds
// one of these versions.
fn replace_own(path: Path, latest: [u8], edit versions: List<Frozen<List<u8>>>) -> Bool {
  if has_non_file(path) { return false }
  io.update(path, had => {
    if had is some(bytes) {
      own = versions.first_where(version => version[..] == bytes) else fail ChangedByOthers {}
      versions = [own]
    } else {
      versions.clear()
    }

    versions.push(Frozen.of(copy latest))
    copy latest
  }) catch e {
    match e {
      ChangedByOthers(_) => return false

      // A slow save leaves time for something to be put there meanwhile.
      io.Error(error) => if has_non_file(path) { return false } else { fail error }
    }
  }

  true
}

// Whether there's a link, a folder or anything else but an ordinary file at the path.
fn has_non_file(path: Path) -> Bool {
  file_details.metadata(path, follow: false) is some(found) and found.kind != :file
}

// Saves the text under a name that no other class has, and returns that name.
fn create(folder: Path, stem: Str, text: Str) -> Text {
  claim if succeeds {
    last io.save_new(path, saved) returned _
      and path == path_in(folder, result)
      and saved == text.bytes
  }

  var name = "{stem}.txt", attempt = 1
  loop {
    io.save_new(path_in(folder, name), text) catch io.Error { reason: :exists, .. } {
      attempt += 1
      name = "{stem}-{attempt}.txt"
      continue
    }

    return name
  }
}
