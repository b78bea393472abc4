// Where the records come from, and when and where they're written.
import server/scenarios { CommandResult, becomes_true, read_file, run_command, start_command }
import ../main { command, failure, for_db, for_web, sample, with_tool }

test "each viewer gets its own stream, from a file or standard input" with scenarios {
  arguments = each("{command} in", command)
  with_tool(() => {
    expect run_command(arguments, input: sample) == CommandResult {}
    expect read_file("out/web.log") == for_web and read_file("out/db.log") == for_db
  })
}

test "no records make empty streams" with scenarios {
  with_tool(() => {
    expect run_command(command) == CommandResult {}
    expect read_file("out/web.log") == ""
  })
}

test "missing input is reported before anything is written" with scenarios {
  with_tool(() => {
    expect run_command("{command} x") == failure(2, "\"x\": no such file or folder")
    expect read_file("out/db.log") is none
  })
}

test "an earlier stream is never replaced" with scenarios {
  with_tool(() => {
    scenarios.write_file("out/web.log", "earlier\n")
    expect run_command("{command} in") == failure(3, "\"out/web.log\": it already exists")
    expect read_file("out/web.log") == "earlier\n" and read_file("out/db.log") is none
  })
}

test "a record is written as soon as it's whole, and no sooner" with scenarios {
  with_tool(() => {
    process = start_command(command)
    process.type_text("uid=1\nuid=10")
    expect becomes_true(5s, () => read_file("out/web.log") == "uid=100001\n")
    process.type_text("0")
    process.type_text("1\nuid=2")
    expect becomes_true(5s, () => read_file("out/web.log") == "uid=100001\nuid=5001\n")
    process.close_input()
    expect process.wait_for_exit(5s) == 1
    expect read_file("out/web.log") == "uid=100001\nuid=5001\nuid=100002"
  })
}

test "of two runs into one folder at once, only one writes" with scenarios {
  with_tool(() => {
    runs = [1, 2].map(id => start_command(command, piped_input: "uid={id}\n".bytes))
    codes = runs.map(process => process.wait_for_exit(1m) else panic("it didn't end"))
    expect codes.sorted() == [0, 3]
    winner = if codes[0] == 0 { 1 } else { 2 }
    expect read_file("out/web.log") == "uid=10000{winner}\n"
    expect read_file("out/db.log") == "uid=65534 orig_uid={winner}\n"
  })
}
