// These tests run the real main and the real library, with the maps in testdata/.
import sim
import server/scenarios { CommandResult, becomes_true, read_file, run_command, start_command }
import ./ids { Range, View }
import ./library { Library, Namespace }
import ./map_files { MapName }

const sample = "type=SYSCALL auid=4294967295 uid=1000 euid=0\ntype=PATH ouid=1010 ogid=0\n"

const for_web =
  "type=SYSCALL auid=4294967295 uid=5000 euid=100000\ntype=PATH ouid=65534 orig_ouid=1010 ogid=0\n"

const for_db = "type=SYSCALL auid=4294967295 uid=0 euid=65534 orig_euid=0\n"
  + "type=PATH ouid=65534 orig_ouid=1010 ogid=0\n"

pub const command = "--maps testdata/maps --out out"

const samples = embed "../testdata/"

// The library reads the real testdata/, and the program reads a copy on its simulated disk.
pub fn with_tool(scene: fn()) {
  scenarios.run(main, autostart: false, files: [("in", sample)], () => {
    for (name, contents) in samples { scenarios.write_file("testdata/{name}", contents) }
    scene()
  })
}

pub fn failure(exit_code: Int, message: Str) -> CommandResult {
  CommandResult { exit_code, stderr: "audit-rewrite: {message}\n" }
}

pub const cut_off = "the input doesn't end with a newline, so its last record may be cut off"

// Each map file's name and contents, in order of name.
pub type MapFiles = List<(Text, Text)>

// How a run ended, and the stream that it wrote for each viewer.
pub data Run { ending: CommandResult = CommandResult {}, streams: List<(Text, Text)> = [] }

// Runs the command with these maps. `input` is on standard input, and also in the file "in".
//
// The library can't see the simulated disk, so it's told the maps' ranges, though it does answer
// the lookups. test/maps.py has it read such files for itself.
pub fn rewrite(maps: MapFiles, input: Str, options: Str = "") -> Run {
  namespaces = namespaces_in(maps)
  var outcome = Run {}
  scenarios.run(main, autostart: false, files: [("in", input)], () => {
    for (name, contents) in maps { scenarios.write_file("maps/{name}", contents) }
    Library.read_maps.answer_next(namespaces)
    outcome.ending = run_command("--maps maps --out out {options}", input: input)
    for each in namespaces {
      if read_file("out/{each.name}.log") is some(text) { outcome.streams.push((each.name, text)) }
    }
  })

  outcome
}

fn namespaces_in(maps: MapFiles) -> List<Namespace> {
  var users = Map<Text, List<Range>>(), groups = Map<Text, List<Range>>()
  for (file_name, contents) in maps {
    name = MapName.of(file_name) else panic("an example only has map files")
    map = map_files.parse(contents, name.format) else panic("an example's maps are valid")
    edit by_name = if name.format is :gid_map { groups } else { users }
    by_name[name.namespace] = map.ranges
  }

  users.map((name, ranges) => Namespace { name, users: ranges, groups: groups.get(name) })
}

test "each viewer gets its own stream, from a file or standard input" with scenarios {
  arguments = each("{command} in", command)
  with_tool(() => {
    expect run_command(arguments, input: sample) == CommandResult {}
    expect read_file("out/web.log") == for_web and read_file("out/db.log") == for_db
  })
}

test "no records make empty streams" with scenarios {
  with_tool(() => {
    expect run_command(command) == CommandResult {}
    expect read_file("out/web.log") == ""
  })
}

test "overlapping ranges are refused before anything is written" with scenarios {
  with_tool(() => {
    expect run_command("--maps testdata/overlapping --out out in") == failure(
      2,
      "testdata/overlapping: web.map: the ranges 0 100000 1000 and 999 5000 10"
        + " overlap in their inside IDs",
    )
    expect read_file("out/db.log") is none and read_file("out/web.log") is none
  })
}

test "a namespace with both user maps is refused before anything is written" with scenarios {
  with_tool(() => {
    expect run_command("--maps testdata/two_user_maps --out out in") == failure(
      2,
      "testdata/two_user_maps: web.map and web.uid_map: a viewer can only have one user map",
    )
    expect read_file("out/web.log") is none
  })
}

test "a group map with no user map is refused before anything is written" with scenarios {
  with_tool(() => {
    expect run_command("--maps testdata/no_user_map --out out in") == failure(
      2,
      "testdata/no_user_map: web.gid_map: there's no web.uid_map or web.map beside it",
    )
    expect read_file("out/db.log") is none and read_file("out/web.log") is none
  })
}

test "overlapping groups are refused, and quoted as the file has them" with scenarios {
  with_tool(() => {
    expect run_command("--maps testdata/overlapping_groups --out out in") == failure(
      2,
      "testdata/overlapping_groups: web.gid_map: the ranges 0 100000 1000 and 1000 100999 10"
        + " overlap in their host IDs",
    )
    expect read_file("out/web.log") is none
  })
}

test "missing input is reported before anything is written" with scenarios {
  with_tool(() => {
    expect run_command("{command} x") == failure(2, "\"x\": no such file or folder")
    expect read_file("out/db.log") is none
  })
}

test "an earlier stream is never replaced" with scenarios {
  with_tool(() => {
    scenarios.write_file("out/web.log", "earlier\n")
    expect run_command("{command} in") == failure(3, "\"out/web.log\": it already exists")
    expect read_file("out/web.log") == "earlier\n" and read_file("out/db.log") is none
  })
}

test "a record is written as soon as it's whole, and no sooner" with scenarios {
  with_tool(() => {
    process = start_command(command)
    process.type_text("uid=1\nuid=10")
    expect becomes_true(5s, () => read_file("out/web.log") == "uid=100001\n")
    process.type_text("0")
    process.type_text("1\nuid=2")
    expect becomes_true(5s, () => read_file("out/web.log") == "uid=100001\nuid=5001\n")
    process.close_input()
    expect process.wait_for_exit(5s) == 1
    expect read_file("out/web.log") == "uid=100001\nuid=5001\nuid=100002"
  })
}

test "a disk that fills up in mid-stream is reported" with scenarios {
  with_tool(() => {
    process = start_command(command)
    process.type_text("uid=1\n")
    expect becomes_true(5s, () => read_file("out/web.log") == "uid=100001\n")
    scenarios.set_disk_fault(:full)
    process.type_text("uid=2\n")
    expect process.wait_for_exit(5s) == 3
    expect process.stderr().contains("out/db.log")
  })
}

test "a disk that fills up in the middle of an ID leaves none of it" with scenarios {
  with_tool(() => {
    process = start_command(command)
    process.type_text("uid=1000\n")
    expect becomes_true(5s, () => read_file("out/web.log") == "uid=5000\n")
    scenarios.main_host().edit_disk(disk => { disk.free_bytes = "uid=6".size })
    process.type_text("uid=1\n")
    expect process.wait_for_exit(5s) == 3
    expect read_file("out/db.log") == "uid=0\n"
  })
}

fn is_whole_records_of(path: Str, expected: Str) -> Bool {
  written = read_file(path) else ""
  expected.starts_with(written) and (written.is_empty() or written.ends_with("\n"))
}

test "wherever the disk fills up, each stream ends with a whole record" with scenarios {
  room = each(0..for_db.size + for_web.size)
  with_tool(() => {
    scenarios.main_host().edit_disk(disk => { disk.free_bytes = room })
    process = start_command(command)
    for line in sample.lines() {
      process.type_text("{line}\n")
      scenarios.wait(10ms)
    }

    expect process.wait_for_exit(5s) == 3
    expect is_whole_records_of("out/db.log", for_db) and is_whole_records_of("out/web.log", for_web)
  })
}

test "whatever fails, exit code 0 means that every stream is whole and saved" with scenarios {
  with_tool(() => {
    ending = simulate(() => run_command("{command} in"))
    if ending.exit_code == 0 {
      scenarios.power_loss()
      expect read_file("out/web.log") == for_web and read_file("out/db.log") == for_db
    }
  })
}

test "of two runs into one folder at once, only one writes" with scenarios {
  with_tool(() => {
    runs = [1, 2].map(id => start_command(command, piped_input: "uid={id}\n".bytes))
    codes = runs.map(process => process.wait_for_exit(1m) else panic("it didn't end"))
    expect codes.sorted() == [0, 3]
    winner = if codes[0] == 0 { 1 } else { 2 }
    expect read_file("out/web.log") == "uid=10000{winner}\n"
    expect read_file("out/db.log") == "uid=65534 orig_uid={winner}\n"
  })
}

// The one range of testdata/maps/db.map.
const admin = Range { inside: 1000, outside: 0, count: 1 }

// Has both viewers get a first record, and then calls `break_library` and sends a second.
fn run_with_fault_in_mid_stream(break_library: fn()) -> CommandResult {
  process = start_command(command)
  process.type_text("uid=1\n")
  expect becomes_true(5s, () => read_file("out/web.log") == "uid=100001\n")
  break_library()
  process.type_text("uid=1000\n")
  process.close_input()
  exit_code = process.wait_for_exit(5s) else panic("it didn't end")
  CommandResult { exit_code, stderr: process.stderr() }
}

test "a wrong answer in mid-stream stops the run, and is never written" with scenarios {
  wrong = each(View.overflow, :unset, :mapped(0, admin))
  with_tool(() => {
    // The viewers are asked in order of name, so db's answer is right and web's is wrong.
    expect run_with_fault_in_mid_stream(() => {
      Library.translate.answer_next(:ok([:mapped(0, admin)]))
      Library.translate.answer_next(:ok([wrong]))
    }) == failure(4, "the map library failed: it gave a wrong answer for ID 1000 in web")

    expect read_file("out/db.log") == "uid=65534 orig_uid=1\nuid=0\n"
    expect read_file("out/web.log") == "uid=100001\n"
  })
}

test "a lookup that's stopped in mid-stream is written once, or else not at all" with scenarios {
  stops = each(1, 2, 3)
  sim.allow_panics(stops)
  with_tool(() => {
    ending = run_with_fault_in_mid_stream(
      () => for _ in 0..stops { Library.translate.answer_next(:ok([:mapped(7, admin)])) }
    )

    if stops < 3 {
      expect ending.exit_code == 0
      expect read_file("out/db.log") == "uid=65534 orig_uid=1\nuid=0\n"
      expect read_file("out/web.log") == "uid=100001\nuid=5000\n"
    } else {
      expect ending.exit_code == 4
      expect ending.stderr.ends_with("it gave no usable answer for db in 3 attempts\n")
      expect read_file("out/db.log") == "uid=65534 orig_uid=1\n"
      expect read_file("out/web.log") == "uid=100001\n"
    }
  })
}

test "an invalid map that the library lets through is refused before anything is written"
    with scenarios {
  with_tool(() => {
    scenarios.write_file("maps/db.map", "1000 0 1\n1000 0 1\n")
    for _ in 0..3 {
      Library.read_maps.answer_next([Namespace { name: "db", users: [admin, admin] }])
    }

    expect run_command("--maps maps --out out in")
      == failure(4, "the map library failed: it accepted an invalid map for db")
    expect read_file("out/db.log") is none
  })
}
