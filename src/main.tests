// These tests run the real main and the real library, with the maps in testdata/.
import server/scenarios { CommandResult, becomes_true, read_file, run_command, start_command }

const sample = "type=SYSCALL auid=4294967295 uid=1000 euid=0\ntype=PATH ouid=1010 ogid=0\n"

const for_web =
  "type=SYSCALL auid=4294967295 uid=5000 euid=100000\ntype=PATH ouid=65534 orig_ouid=1010 ogid=0\n"

const for_db = "type=SYSCALL auid=4294967295 uid=0 euid=65534 orig_euid=0\n"
  + "type=PATH ouid=65534 orig_ouid=1010 ogid=0\n"

const command = "--maps testdata/maps --out out"

fn with_tool(scene: fn()) {
  scenarios.run(main, autostart: false, files: [("in", sample)], scene)
}

fn failure(exit_code: Int, message: Str) -> CommandResult {
  CommandResult { exit_code, stderr: "audit-rewrite: {message}\n" }
}

test "each viewer gets its own stream, from a file or standard input" with scenarios {
  arguments = each("{command} in", command)
  with_tool(() => {
    expect run_command(arguments, input: sample) == CommandResult {}
    expect read_file("out/web.log") == for_web and read_file("out/db.log") == for_db
  })
}

test "no records make empty streams" with scenarios {
  with_tool(() => {
    expect run_command(command) == CommandResult {}
    expect read_file("out/web.log") == ""
  })
}

test "overlapping ranges are refused before anything is written" with scenarios {
  with_tool(() => {
    expect run_command("--maps testdata/overlapping --out out in") == failure(
      2,
      "testdata/overlapping: web.map: the ranges 0 100000 1000 and 999 5000 10"
        + " overlap in their inside IDs",
    )
    expect read_file("out/db.log") is none and read_file("out/web.log") is none
  })
}

test "missing input is reported before anything is written" with scenarios {
  with_tool(() => {
    expect run_command("{command} x") == failure(2, "\"x\": no such file or folder")
    expect read_file("out/db.log") is none
  })
}

test "an earlier stream is never replaced" with scenarios {
  with_tool(() => {
    scenarios.write_file("out/web.log", "earlier\n")
    expect run_command("{command} in") == failure(3, "\"out/web.log\": it already exists")
    expect read_file("out/web.log") == "earlier\n" and read_file("out/db.log") is none
  })
}

test "a garbled ID is reported, and doesn't stop the stream" with scenarios {
  with_tool(() => {
    expect run_command(command, input: "uid=root\nuid=0\n")
      == failure(1, "1 user field held something other than an ID, and became the overflow ID")
    expect read_file("out/web.log") == "uid=65534 orig_uid=root\nuid=100000\n"
  })
}
