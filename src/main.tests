// What the tests in command/ share. They run the real main and the real library on a simulated
// machine, by `rewrite` for an example, or inside `with_tool` for anything with more steps.
import server/scenarios {
  CommandResult, HostProcess, becomes_true, read_file, run_command, start_command,
}
import ./ids { Range }
import ./library { Library, Namespace }
import ./map_files { MapName }

// testdata/maps has two viewers. db sees user 1000 as 0. web sees users 0 to 999 as 100000 to
// 100999, and 1000 to 1009 as 5000 to 5009.
pub const command = "--maps testdata/maps --out out"

pub const sample = "type=SYSCALL auid=4294967295 uid=1000 euid=0\ntype=PATH ouid=1010 ogid=0\n"

pub const for_web =
  "type=SYSCALL auid=4294967295 uid=5000 euid=100000\ntype=PATH ouid=65534 orig_ouid=1010 ogid=0\n"

pub const for_db = "type=SYSCALL auid=4294967295 uid=0 euid=65534 orig_euid=0\n"
  + "type=PATH ouid=65534 orig_ouid=1010 ogid=0\n"

const testdata = embed "../testdata/"

// The library reads the real testdata/, and the program reads a copy on its simulated disk. The
// file "in" holds `sample`.
pub fn with_tool(scene: fn()) {
  scenarios.run(main, autostart: false, files: [("in", sample)], () => {
    for (name, contents) in testdata { scenarios.write_file("testdata/{name}", contents) }
    scene()
  })
}

pub fn failure(exit_code: Int, message: Str) -> CommandResult {
  CommandResult { exit_code, stderr: "audit-rewrite: {message}\n" }
}

pub const cut_off = "the input doesn't end with a newline, so its last record may be cut off"

// Starts `command`, and waits until both viewers have a first record.
pub fn start_streaming() -> HostProcess {
  process = start_command(command)
  process.type_text("uid=1\n")
  expect becomes_true(5s, () => read_file("out/web.log") == "uid=100001\n")
  process
}

// Each map file's name and contents, in order of name.
pub type MapFiles = List<(Text, Text)>

// How a run ended, and the stream that it wrote for each viewer.
pub data Run { ending: CommandResult = CommandResult {}, streams: List<(Text, Text)> = [] }

// Runs the command with these maps. `input` is on standard input, and also in the file "in".
//
// The library can't see the simulated disk, so it's told the maps' ranges, though it does answer
// the lookups. test/maps.py has it read such files for itself.
pub fn rewrite(maps: MapFiles, input: Str, options: Str = "") -> Run {
  namespaces = namespaces_in(maps)
  var outcome = Run {}
  scenarios.run(main, autostart: false, files: [("in", input)], () => {
    for (name, contents) in maps { scenarios.write_file("maps/{name}", contents) }
    Library.read_maps.answer_next(namespaces)
    outcome.ending = run_command("--maps maps --out out {options}", input: input)
    for each in namespaces {
      if read_file("out/{each.name}.log") is some(text) { outcome.streams.push((each.name, text)) }
    }
  })

  outcome
}

fn namespaces_in(maps: MapFiles) -> List<Namespace> {
  var users = Map<Text, List<Range>>(), groups = Map<Text, List<Range>>()
  for (file_name, contents) in maps {
    name = MapName.of(file_name) else panic("an example only has map files")
    map = map_files.parse(contents, name.format) else panic("an example's maps are valid")
    edit by_name = if name.format is :gid_map { groups } else { users }
    by_name[name.namespace] = map.ranges
  }

  users.map((name, ranges) => Namespace { name, users: ranges, groups: groups.get(name) })
}
