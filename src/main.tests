// These tests run the real main and the real library, with the maps in testdata/.
import server/scenarios {
  CommandResult, HostProcess, becomes_true, read_file, run_command, start_command,
}
import ./ids { Range, View }
import ./library { Library, Namespace }
import ./map_files { MapName }

pub const sample = "type=SYSCALL auid=4294967295 uid=1000 euid=0\ntype=PATH ouid=1010 ogid=0\n"

pub const for_web =
  "type=SYSCALL auid=4294967295 uid=5000 euid=100000\ntype=PATH ouid=65534 orig_ouid=1010 ogid=0\n"

pub const for_db = "type=SYSCALL auid=4294967295 uid=0 euid=65534 orig_euid=0\n"
  + "type=PATH ouid=65534 orig_ouid=1010 ogid=0\n"

pub const command = "--maps testdata/maps --out out"

const samples = embed "../testdata/"

// The library reads the real testdata/, and the program reads a copy on its simulated disk.
pub fn with_tool(scene: fn()) {
  scenarios.run(main, autostart: false, files: [("in", sample)], () => {
    for (name, contents) in samples { scenarios.write_file("testdata/{name}", contents) }
    scene()
  })
}

pub fn failure(exit_code: Int, message: Str) -> CommandResult {
  CommandResult { exit_code, stderr: "audit-rewrite: {message}\n" }
}

pub const cut_off = "the input doesn't end with a newline, so its last record may be cut off"

// Starts `command`, and waits until both viewers have a first record.
pub fn start_streaming() -> HostProcess {
  process = start_command(command)
  process.type_text("uid=1\n")
  expect becomes_true(5s, () => read_file("out/web.log") == "uid=100001\n")
  process
}

// Each map file's name and contents, in order of name.
pub type MapFiles = List<(Text, Text)>

// How a run ended, and the stream that it wrote for each viewer.
pub data Run { ending: CommandResult = CommandResult {}, streams: List<(Text, Text)> = [] }

// Runs the command with these maps. `input` is on standard input, and also in the file "in".
//
// The library can't see the simulated disk, so it's told the maps' ranges, though it does answer
// the lookups. test/maps.py has it read such files for itself.
pub fn rewrite(maps: MapFiles, input: Str, options: Str = "") -> Run {
  namespaces = namespaces_in(maps)
  var outcome = Run {}
  scenarios.run(main, autostart: false, files: [("in", input)], () => {
    for (name, contents) in maps { scenarios.write_file("maps/{name}", contents) }
    Library.read_maps.answer_next(namespaces)
    outcome.ending = run_command("--maps maps --out out {options}", input: input)
    for each in namespaces {
      if read_file("out/{each.name}.log") is some(text) { outcome.streams.push((each.name, text)) }
    }
  })

  outcome
}

fn namespaces_in(maps: MapFiles) -> List<Namespace> {
  var users = Map<Text, List<Range>>(), groups = Map<Text, List<Range>>()
  for (file_name, contents) in maps {
    name = MapName.of(file_name) else panic("an example only has map files")
    map = map_files.parse(contents, name.format) else panic("an example's maps are valid")
    edit by_name = if name.format is :gid_map { groups } else { users }
    by_name[name.namespace] = map.ranges
  }

  users.map((name, ranges) => Namespace { name, users: ranges, groups: groups.get(name) })
}

test "each viewer gets its own stream, from a file or standard input" with scenarios {
  arguments = each("{command} in", command)
  with_tool(() => {
    expect run_command(arguments, input: sample) == CommandResult {}
    expect read_file("out/web.log") == for_web and read_file("out/db.log") == for_db
  })
}

test "no records make empty streams" with scenarios {
  with_tool(() => {
    expect run_command(command) == CommandResult {}
    expect read_file("out/web.log") == ""
  })
}

test "overlapping ranges are refused before anything is written" with scenarios {
  with_tool(() => {
    expect run_command("--maps testdata/overlapping --out out in") == failure(
      2,
      "testdata/overlapping: web.map: the ranges 0 100000 1000 and 999 5000 10"
        + " overlap in their inside IDs",
    )
    expect read_file("out/db.log") is none and read_file("out/web.log") is none
  })
}

test "a namespace with both user maps is refused before anything is written" with scenarios {
  with_tool(() => {
    expect run_command("--maps testdata/two_user_maps --out out in") == failure(
      2,
      "testdata/two_user_maps: web.map and web.uid_map: a viewer can only have one user map",
    )
    expect read_file("out/web.log") is none
  })
}

test "a group map with no user map is refused before anything is written" with scenarios {
  with_tool(() => {
    expect run_command("--maps testdata/no_user_map --out out in") == failure(
      2,
      "testdata/no_user_map: web.gid_map: there's no web.uid_map or web.map beside it",
    )
    expect read_file("out/db.log") is none and read_file("out/web.log") is none
  })
}

test "overlapping groups are refused, and quoted as the file has them" with scenarios {
  with_tool(() => {
    expect run_command("--maps testdata/overlapping_groups --out out in") == failure(
      2,
      "testdata/overlapping_groups: web.gid_map: the ranges 0 100000 1000 and 1000 100999 10"
        + " overlap in their host IDs",
    )
    expect read_file("out/web.log") is none
  })
}

test "missing input is reported before anything is written" with scenarios {
  with_tool(() => {
    expect run_command("{command} x") == failure(2, "\"x\": no such file or folder")
    expect read_file("out/db.log") is none
  })
}

test "an earlier stream is never replaced" with scenarios {
  with_tool(() => {
    scenarios.write_file("out/web.log", "earlier\n")
    expect run_command("{command} in") == failure(3, "\"out/web.log\": it already exists")
    expect read_file("out/web.log") == "earlier\n" and read_file("out/db.log") is none
  })
}

test "a record is written as soon as it's whole, and no sooner" with scenarios {
  with_tool(() => {
    process = start_command(command)
    process.type_text("uid=1\nuid=10")
    expect becomes_true(5s, () => read_file("out/web.log") == "uid=100001\n")
    process.type_text("0")
    process.type_text("1\nuid=2")
    expect becomes_true(5s, () => read_file("out/web.log") == "uid=100001\nuid=5001\n")
    process.close_input()
    expect process.wait_for_exit(5s) == 1
    expect read_file("out/web.log") == "uid=100001\nuid=5001\nuid=100002"
  })
}

test "of two runs into one folder at once, only one writes" with scenarios {
  with_tool(() => {
    runs = [1, 2].map(id => start_command(command, piped_input: "uid={id}\n".bytes))
    codes = runs.map(process => process.wait_for_exit(1m) else panic("it didn't end"))
    expect codes.sorted() == [0, 3]
    winner = if codes[0] == 0 { 1 } else { 2 }
    expect read_file("out/web.log") == "uid=10000{winner}\n"
    expect read_file("out/db.log") == "uid=65534 orig_uid={winner}\n"
  })
}
