// The rewritten streams, one file for each viewer.
import io

// Only their owner can read them, as with auditd's own logs.
const file_mode = 0o600

// Creates NAME.log for each name, or else none of them. No file is ever replaced, since it may be
// the input, or the only copy of an earlier run's records.
pub fn create(path: Path, names: [Text]) -> List<io.File> {
  claim if succeeds { result.size == names.size }

  folder = io.Folder.open_or_create(path)
  var files = List<io.File>()
  for at, name in names {
    file = folder.create_new(file_name(name), replacing: none, mode: file_mode) catch e {
      files.clear()  // Removing a file takes a descriptor, and those may be what ran out.
      for created in names[..at] { folder.remove(file_name(created)) }
      fail e
    }

    files.push(file)
  }

  folder.sync()
  files
}

fn file_name(viewer_name: Str) -> Text { "{viewer_name}.log" }
