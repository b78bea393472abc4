// A disk that fills up, fails or loses power.
import server/scenarios { becomes_true, read_file, run_command, start_command }
import ../main { command, for_db, for_web, sample, start_streaming, with_tool }

test "a disk that fills up in mid-stream is reported" with scenarios {
  with_tool(() => {
    process = start_streaming()
    scenarios.set_disk_fault(:full)
    process.type_text("uid=2\n")
    expect process.wait_for_exit(5s) == 3
    expect process.stderr().contains("out/db.log")
  })
}

test "a disk that fills up in the middle of an ID leaves none of it" with scenarios {
  with_tool(() => {
    process = start_command(command)
    process.type_text("uid=1000\n")
    expect becomes_true(5s, () => read_file("out/web.log") == "uid=5000\n")
    scenarios.main_host().edit_disk(disk => { disk.free_bytes = "uid=6".size })
    process.type_text("uid=1\n")
    expect process.wait_for_exit(5s) == 3
    expect read_file("out/db.log") == "uid=0\n"
  })
}

fn is_whole_records_of(path: Str, expected: Str) -> Bool {
  written = read_file(path) else ""
  expected.starts_with(written) and (written.is_empty() or written.ends_with("\n"))
}

test "wherever the disk fills up, each stream ends with a whole record" with scenarios {
  room = each(0..for_db.size + for_web.size)
  with_tool(() => {
    scenarios.main_host().edit_disk(disk => { disk.free_bytes = room })
    process = start_command(command)
    for line in sample.lines() {
      process.type_text("{line}\n")
      scenarios.wait(10ms)
    }

    expect process.wait_for_exit(5s) == 3
    expect is_whole_records_of("out/db.log", for_db) and is_whole_records_of("out/web.log", for_web)
  })
}

test "whatever fails, exit code 0 means that every stream is whole and saved" with scenarios {
  with_tool(() => {
    ending = simulate(() => run_command("{command} in"))
    if ending.exit_code == 0 {
      scenarios.power_loss()
      expect read_file("out/web.log") == for_web and read_file("out/db.log") == for_db
    }
  })
}
