// A library that gives wrong answers, or none. test/ has scripts that crash the real one.
import sim
import server/scenarios { CommandResult, read_file, run_command }
import ../ids { Range, View }
import ../library { Library, Namespace }
import ../main { failure, start_streaming, with_tool }

// The one range of testdata/maps/db.map.
const admin = Range { recorded: 1000, shown: 0, count: 1 }

// Has both viewers get a first record, and then calls `break_library` and sends a second.
fn run_with_fault_in_mid_stream(break_library: fn()) -> CommandResult {
  process = start_streaming()
  break_library()
  process.type_text("uid=1000\n")
  process.close_input()
  exit_code = process.wait_for_exit(5s) else panic("it didn't end")
  CommandResult { exit_code, stderr: process.stderr() }
}

test "a wrong answer in mid-stream stops the run, and is never written" with scenarios {
  wrong = each(View.overflow, :unset, :mapped(0, admin))
  with_tool(() => {
    // The viewers are asked in order of name, so db's answer is right and web's is wrong.
    expect run_with_fault_in_mid_stream(() => {
      Library.translate.answer_next(:ok([:mapped(0, admin)]))
      Library.translate.answer_next(:ok([wrong]))
    }) == failure(4, "the map library failed: it gave a wrong answer for ID 1000 in web")

    expect read_file("out/db.log") == "uid=65534 orig_uid=1\nuid=0\n"
    expect read_file("out/web.log") == "uid=100001\n"
  })
}

test "a lookup that's stopped in mid-stream is written once, or else not at all" with scenarios {
  stops = each(1, 2, 3)
  sim.allow_panics(stops)
  with_tool(() => {
    ending = run_with_fault_in_mid_stream(
      () => for _ in 0..stops { Library.translate.answer_next(:ok([:mapped(7, admin)])) }
    )

    if stops < 3 {
      expect ending.exit_code == 0
      expect read_file("out/db.log") == "uid=65534 orig_uid=1\nuid=0\n"
      expect read_file("out/web.log") == "uid=100001\nuid=5000\n"
    } else {
      expect ending.exit_code == 4
      expect ending.stderr.ends_with("it gave no usable answer for db in 3 attempts\n")
      expect read_file("out/db.log") == "uid=65534 orig_uid=1\n"
      expect read_file("out/web.log") == "uid=100001\n"
    }
  })
}

test "an invalid map that the library lets through is refused before anything is written"
    with scenarios {
  with_tool(() => {
    scenarios.write_file("maps/db.map", "1000 0 1\n1000 0 1\n")
    for _ in 0..3 {
      Library.read_maps.answer_next([Namespace { name: "db", users: [admin, admin] }])
    }

    expect run_command("--maps maps --out out in")
      == failure(4, "the map library failed: it accepted an invalid map for db")
    expect read_file("out/db.log") is none
  })
}
