// audit-rewrite --maps DIR --out DIR [FILE]
//
// Streams audit records from FILE or standard input, and writes each viewer's version of them.
import cli
import io
import system
import ./library { BadMap }
import ./outputs
import ./rewriting { WriteError }
import ./viewers { LibraryFault, Viewers }

// Rewrites the user IDs in audit records for each viewer namespace.
data Options {
  maps: cli.File,   // the folder that has a NAMESPACE.map for each viewer
  out: cli.File,    // the folder in which to create each NAMESPACE.log
  file: cli.File?,  // the records, or else standard input
}

Options is cli.Cli { maps as "--maps DIR", out as "--out DIR", file as "FILE" }

table Problem | exit_code: u8 {
  garbled_ids | 1
  bad_input   | 2
  lost_output | 3
  library     | 4
}

fn report(problem: Problem, message: Str) -> u8 {
  io.report(problem.exit_code, "audit-rewrite: {system.unquoted_line(message)}")
}

// Returns how many user fields were garbled.
fn run(options: Options) -> Int {
  all_viewers = Viewers.load(options.maps.path())
  input = io.reader_or_stdin(options.file?.path())
  var streams = outputs.create(
    options.out.path(),
    all_viewers.all.map(viewer => viewer.name),
  ) catch cause {
    fail WriteError { cause }
  }

  garbled_count = rewriting.rewrite_all(input, all_viewers, edit streams)
  for stream in streams {
    stream.sync() catch cause { fail WriteError { cause } }
  }

  garbled_count
}

fn main() -> u8 {
  options = cli.read<Options>("audit-rewrite") catch e { return cli.report(e) }
  garbled_count = run(options) catch e {
    return match e {
      BadMap(bad) => report(:bad_input, "{options.maps}: {bad.message}")
      io.Error(cause) => report(:bad_input, "{cause}")
      WriteError(write) => report(:lost_output, "{write.cause}")
      LibraryFault(fault) => report(:library, "the map library failed: {fault.message}")
    }
  }

  if garbled_count == 0 { return 0 }
  fields = garbled_count.with_noun("user field", "user fields")
  report(:garbled_ids, "{fields} held something other than an ID, and became the overflow ID")
}
