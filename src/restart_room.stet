// Keeps some descriptors back from the streams, so that the library can still be restarted.
import io

// What the run may open once its streams are open. Stet documents none of these numbers, so
// test/open_files.py checks them.
const for_runtime_thread = 3
const for_restart = 2
const for_file_on_stdin = 1  // It's taken at the first read.

// The output folder, opened once for each descriptor that the run may need later. They're all free
// again once this is dropped, so any files that could be opened meanwhile have left enough room.
pub type RestartRoom { pub readonly folder: io.Folder, copies: List<io.Folder> }

pub fn RestartRoom.hold(path: Path, has_file_on_stdin: Bool) -> RestartRoom {
  claim if succeeds {
    any io.Folder.open_or_create(opened) returned folder {
      opened == path and folder == result.folder
    }
  }

  needed = for_runtime_thread + for_restart + if has_file_on_stdin { for_file_on_stdin } else { 0 }
  folder = io.Folder.open_or_create(path)
  RestartRoom { folder, copies: List.filled_by(needed - 1, _ => io.Folder.open_or_create(path)) }
}
