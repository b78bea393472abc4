// audit-rewrite --maps DIR --out DIR [--keep-users LIST] [FILE]
//
// Streams audit records from FILE or standard input, and writes each viewer's version of them.
import cli
import io
import system
import ./expected
import ./flaws { Flaws }
import ./kept_users { BadList }
import ./library { BadMap, Library }
import ./library_faults { LibraryFault }
import ./outputs
import ./rewriting { WriteError }
import ./viewers { Viewers }

// Rewrites the user and group IDs in audit records for each viewer namespace.
data Options {
  maps: cli.File,  // the folder that has each viewer's NAMESPACE.uid_map (or .map) and any .gid_map
  out: cli.File,  // the folder in which to create each NAMESPACE.log
  keep_users: List<cli.AnyText>,  // unmapped user IDs to show as they are, such as 700001,700003
  file: cli.File?,  // the records, or else standard input
}

Options is cli.Cli {
  maps as "--maps DIR", out as "--out DIR", keep_users as "--keep-users LIST", file as "FILE"
}

// Nothing is written until every map has been accepted.
claim before outputs.create(_, _, _) { Viewers.load returned _ }

// The maps are only read as the run begins, so a later change to one can't affect a record.
claim before Library.read_maps(_) { not outputs.create called }

// Files are only created by `outputs.create`, and only written by `rewrite_all`, whose claims say
// what they get.
claim never uses files except [files.read, outputs.create, outputs.Stream.add, io.File.sync]
claim never uses outputs.Stream.add except [rewriting.rewrite_all]

// Nothing else can use up any of the input.
claim never uses Stdin except [io.reader_or_stdin, rewriting.rewrite_all]

table Problem  | exit_code: u8 {
  flawed_input | 1
  bad_input    | 2
  lost_output  | 3
  library      | 4
}

fn report(problem: Problem, message: Str) -> u8 {
  io.report(problem.exit_code, "audit-rewrite: {system.unquoted_line(message)}")
}

// A folder can be opened, and would only fail at the first read, once the outputs exist.
fn refuse_folder(path: Path) {
  if io.stat(path)?.kind is some(:folder) { fail io.error(path, :is_folder) }
}

fn run(options: Options) -> Flaws {
  // The input that was named is rewritten for the viewers in --maps, each to its own file in --out.
  claim before rewriting.rewrite_all(input, _, _) {
    any io.reader_or_stdin(path) returned opened {
      path == options.file?.path() and opened.name == input.name
    }
  }

  claim before rewriting.rewrite_all(_, given, _) {
    any Viewers.load(folder, _) returned loaded {
      folder == options.maps.path() and loaded.all == given.all
    }
  }

  // They keep just the users in --keep-users, and aren't loaded unless its lists are accepted.
  claim before Viewers.load(_, given) {
    any kept_users.parse(lists) returned kept {
      lists == options.keep_users.map(list => list.text()) and kept == given
    }
  }

  claim before rewriting.rewrite_all(_, given, streams) {
    outputs.are_new_streams(options.out.path(), given.all.map(viewer => viewer.name), streams)
  }

  claim if succeeds and not result.is_cut_off { rewriting.has_added_whole_records() }
  claim io.reader_or_stdin.calls.size <= 1
  claim if succeeds {
    rewriting.rewrite_all returned _ and outputs.Stream.sync never failed
  }

  kept = kept_users.parse(options.keep_users.map(list => list.text()))
  all_viewers = Viewers.load(options.maps.path(), kept)
  if options.file is some(file) { refuse_folder(file.path()) }
  input = io.reader_or_stdin(options.file?.path())
  var streams = outputs.create(
    options.out.path(),
    all_viewers.all.map(viewer => viewer.name),
    has_file_on_stdin: options.file is none and input.size() is not none,
  ) catch cause {
    fail WriteError { cause }
  }

  prove every viewer in all_viewers.all { expected.stream([], viewer.maps) == [] }
  prove every stream in streams { stream.written.size == 0 }
  flaws = rewriting.rewrite_all(input, all_viewers, edit streams)
  for stream in streams {
    stream.sync() catch cause { fail WriteError { cause } }
  }

  flaws
}

fn main() -> u8 {
  // Apart from --help and the like, it only exits with 0 or 1 after a whole run.
  claim if result <= 1 { run returned _ or cli.read failed }
  claim if run called and result <= 1 { run returned _ }

  // With exit code 0, no stream ends partway through a line.
  claim if result == 0 { rewriting.has_added_whole_records() }

  claim before run(given) {
    any cli.read<Options>(_, _, _, _, _) returned parsed { parsed == given }
  }

  options = cli.read<Options>("audit-rewrite") catch e { return cli.report(e) }
  flaws = run(options) catch e {
    return match e {
      BadList(bad) => report(:bad_input, "--keep-users \"{bad.list}\": {kept_users.advice}")
      BadMap(bad) => report(:bad_input, "{options.maps}: {bad.message}")
      io.Error(cause) => report(:bad_input, "{cause}")
      WriteError(write) => report(:lost_output, "{write.cause}")
      LibraryFault(fault) => report(:library, "the map library failed: {fault.message}")
    }
  }

  var exit_code: u8 = 0
  for warning in flaws.warnings() { exit_code = report(:flawed_input, warning) }
  exit_code
}
