// These tests run the real main and the real library, with the maps in testdata/.
import server/scenarios { CommandResult, becomes_true, read_file, run_command, start_command }

const sample = "type=SYSCALL auid=4294967295 uid=1000 euid=0\ntype=PATH ouid=1010 ogid=0\n"

const for_web =
  "type=SYSCALL auid=4294967295 uid=5000 euid=100000\ntype=PATH ouid=65534 orig_ouid=1010 ogid=0\n"

const for_db = "type=SYSCALL auid=4294967295 uid=0 euid=65534 orig_euid=0\n"
  + "type=PATH ouid=65534 orig_ouid=1010 ogid=0\n"

const command = "--maps testdata/maps --out out"

fn with_tool(scene: fn()) {
  scenarios.run(main, autostart: false, files: [("in", sample)], scene)
}

fn failure(exit_code: Int, message: Str) -> CommandResult {
  CommandResult { exit_code, stderr: "audit-rewrite: {message}\n" }
}

test "each viewer gets its own stream, from a file or standard input" with scenarios {
  arguments = each("{command} in", command)
  with_tool(() => {
    expect run_command(arguments, input: sample) == CommandResult {}
    expect read_file("out/web.log") == for_web and read_file("out/db.log") == for_db
  })
}

test "no records make empty streams" with scenarios {
  with_tool(() => {
    expect run_command(command) == CommandResult {}
    expect read_file("out/web.log") == ""
  })
}

test "overlapping ranges are refused before anything is written" with scenarios {
  with_tool(() => {
    expect run_command("--maps testdata/overlapping --out out in") == failure(
      2,
      "testdata/overlapping: web.map: the ranges 0 100000 1000 and 999 5000 10"
        + " overlap in their inside IDs",
    )
    expect read_file("out/db.log") is none and read_file("out/web.log") is none
  })
}

test "missing input is reported before anything is written" with scenarios {
  with_tool(() => {
    expect run_command("{command} x") == failure(2, "\"x\": no such file or folder")
    expect read_file("out/db.log") is none
  })
}

test "an earlier stream is never replaced" with scenarios {
  with_tool(() => {
    scenarios.write_file("out/web.log", "earlier\n")
    expect run_command("{command} in") == failure(3, "\"out/web.log\": it already exists")
    expect read_file("out/web.log") == "earlier\n" and read_file("out/db.log") is none
  })
}

test "a garbled ID is reported, and doesn't stop the stream" with scenarios {
  with_tool(() => {
    expect run_command(command, input: "uid=root\nuid=0\n")
      == failure(1, "1 user field held something other than an ID, and became the overflow ID")
    expect read_file("out/web.log") == "uid=65534 orig_uid=root\nuid=100000\n"
  })
}

test "a record is written as soon as it's whole, and no sooner" with scenarios {
  with_tool(() => {
    process = start_command(command)
    process.type_text("uid=1\nuid=10")
    expect becomes_true(5s, () => read_file("out/web.log") == "uid=100001\n")
    process.type_text("0")
    process.type_text("1\nuid=2")
    expect becomes_true(5s, () => read_file("out/web.log") == "uid=100001\nuid=5001\n")
    process.close_input()
    expect process.wait_for_exit(5s) == 0
    expect read_file("out/web.log") == "uid=100001\nuid=5001\nuid=100002"
  })
}

test "a disk that fills up in mid-stream is reported" with scenarios {
  with_tool(() => {
    process = start_command(command)
    process.type_text("uid=1\n")
    expect becomes_true(5s, () => read_file("out/web.log") == "uid=100001\n")
    scenarios.set_disk_fault(:full)
    process.type_text("uid=2\n")
    expect process.wait_for_exit(5s) == 3
    expect process.stderr().contains("out/db.log")
  })
}

test "of two runs into one folder at once, only one writes" with scenarios {
  with_tool(() => {
    runs = [1, 2].map(id => start_command(command, piped_input: "uid={id}\n".bytes))
    codes = runs.map(process => process.wait_for_exit(1m) else panic("it didn't end"))
    expect codes.sorted() == [0, 3]
    winner = if codes[0] == 0 { 1 } else { 2 }
    expect read_file("out/web.log") == "uid=10000{winner}\n"
    expect read_file("out/db.log") == "uid=65534 orig_uid={winner}\n"
  })
}

table Name | text: Str  | is_user: Bool {
  uid      | "uid"      | true
  old_auid | "old-auid" | true
  gid      | "gid"      | false
  uuid     | "uuid"     | false
}

table Ending | text: Str {
  space      | " "
  newline    | "\n"
  crlf       | "\r\n"
  message    | " msg='"
  quoted     | " comm=\"a uid=1\" "
  end_quote  | "' "
}

// Most of the numbers are near an edge of a range.
type Number = low(u8) | near_1000(i8) | near_unset(Bool) | anywhere(u32)

fn Number.value(self) -> Int {
  match self {
    :low(n) => n
    :near_1000(n) => 1000 + Int(n)
    :near_unset(is_below) => if is_below { 4_294_967_294 } else { 4_294_967_295 }
    :anywhere(n) => n
  }
}

// SPEC.md's rules, for testdata/maps/web.map.
fn model_of_web(name: Str, id: Int) -> Text {
  if id == 4_294_967_295 { return "{name}={id}" }
  if id < 1000 { return "{name}={100_000 + id}" }
  if id < 1010 { return "{name}={5000 + id - 1000}" }
  "{name}=65534 orig_{name}={id}"
}

test "matches a simple model" (words: List<(Name, Number, Ending)>) with scenarios {
  var input = "", expected = ""
  for (name, number, ending) in words {
    field = "{name.text}={number.value()}"
    input += field + ending.text
    expected += if name.is_user { model_of_web(name.text, number.value()) } else { field }
    expected += ending.text
  }

  with_tool(() => {
    expect run_command(command, input: input) == CommandResult {}
    expect read_file("out/web.log") == expected
  })
}
