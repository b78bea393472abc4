// The rewritten streams, one file for each viewer.
import io
import ./restart_room { RestartRoom }

// Only their owner can read them, as with auditd's own logs.
const file_mode = 0o600

// `written` is all that has been added to the file, not counting a write that failed.
pub type Stream { pub readonly file: io.File, pub readonly written: ProofOnly<List<u8>>, size: Int }
  claim @size == @written.size

// Creates NAME.log for each name, or else none of them. No file is ever replaced, since it may be
// the input, or the only copy of an earlier run's records. It also fails unless the streams leave
// room to restart the library.
pub fn create(path: Path, names: [Text], has_file_on_stdin: Bool) -> List<Stream> {
  claim if succeeds { are_new_streams(path, names, result) }

  // It only removes files that it has just made, and only when it gives up.
  claim before io.Folder.remove(_, removed) { io.Folder.create_new(path: removed) returned _ }
  claim if succeeds { io.Folder.remove never called }
  claim never uses files except [
    io.Folder.open_or_create,
    io.Folder.create_new,
    io.Folder.remove,
    io.Folder.sync,
  ]

  room = RestartRoom.hold(path, has_file_on_stdin)
  folder = room.folder
  var streams = List<Stream>()
  for at, name in names {
    invariant streams.size == at
    invariant every i, stream in streams {
      stream.written.size == 0 and stream.file.name == folder.name_of(file_name(names[i]))
    }

    file = folder.create_new(file_name(name), replacing: none, mode: file_mode) catch e {
      streams.clear()  // Removing a file takes a descriptor, and those may be what ran out.
      for created in names[..at] { folder.remove(file_name(created)) }
      fail e
    }

    streams.push(Stream { file, written: proof_only([]), size: 0 })
  }

  folder.sync()
  streams
}

// Each stream is empty, and its file is the NAME.log in `path` for the name in the same position.
pub spec fn are_new_streams(path: Path, names: [Text], streams: [Stream]) -> Bool {
  streams.size == names.size and any io.Folder.open_or_create(opened) returned folder {
    opened == path and every at, stream in streams {
      stream.written.size == 0 and stream.file.name == folder.name_of(file_name(names[at]))
    }
  }
}

fn file_name(viewer_name: Str) -> Text { "{viewer_name}.log" }

// A write that fails is taken back, since the start of an ID would read as another user's.
pub fn Stream.add(edit self, text: [u8]) {
  claim before io.File.add(file, added) { file.name == (old self).file.name and added == text }
  claim never uses files except [io.File.add, io.File.resize]
  claim io.File.add.calls.size <= 1
  claim if succeeds { io.File.add returned _ and @written == old @written + text }
  claim if fails { @written == old @written }
  claim @file.name == (old self).file.name

  // The file is cut just when the write fails, and loses nothing that came before it.
  claim (io.File.resize called) == fails
  claim before io.File.resize(file, size) {
    file.name == (old self).file.name and size == (old self).written.size
  }

  @file.add(text) catch cause {
    @file.resize(@size) catch _ {}  // The write's failure is the one to report.
    fail cause
  }

  @size += text.size
  @written = proof_only(@written + text)
}

pub fn Stream.sync(self) { @file.sync() }
