// Garbled fields and a last record that's cut off, which are written all the same, and reported.
import server/scenarios { CommandResult }
import ../library { Library }
import ../main { MapFiles, Run, cut_off, failure, rewrite }

const users_only: MapFiles = [("web.uid_map", "0 100000 65536")]
const container: MapFiles = [("web.gid_map", "0 200000 65536"), ("web.uid_map", "0 100000 65536")]

fn garbled(fields: Str) -> CommandResult {
  failure(1, "{fields} held something other than an ID, and became the overflow ID")
}

test "a garbled ID is reported, and doesn't stop the stream" with scenarios {
  maps: MapFiles = [("db.map", "1000 0 1"), ("web.map", "0 100000 1000")]
  expect rewrite(maps, "uid=root\nuid=0\n") == Run {
    ending: garbled("1 user field"),
    streams: [
      ("db", "uid=65534 orig_uid=root\nuid=65534 orig_uid=0\n"),
      ("web", "uid=65534 orig_uid=root\nuid=100000\n"),
    ],
  }
}

test "each garbled field is counted once, however many viewers there are" with scenarios {
  maps: MapFiles = [("db.map", "1000 0 1")]
  input = "type=SYSCALL uid=4294967296 euid=-2 suid=+1000\ntype=SYSCALL uid=1000\n"
  first = "type=SYSCALL uid=65534 orig_uid=4294967296 euid=65534 orig_euid=-2"
    + " suid=65534 orig_suid=+1000\n"
  expect rewrite(maps + users_only, input) == Run {
    ending: garbled("3 user fields"),
    streams: [
      ("db", first + "type=SYSCALL uid=0\n"),
      ("web", first + "type=SYSCALL uid=65534 orig_uid=1000\n"),
    ],
  }
}

test "a garbled group is reported if there's a group map" with scenarios {
  expect rewrite(container, "uid=root gid=wheel\n") == Run {
    ending: garbled("2 user or group fields"),
    streams: [("web", "uid=65534 orig_uid=root gid=65534 orig_gid=wheel\n")],
  }
}

test "a garbled group is just text if there's no group map" with scenarios {
  expect rewrite(users_only, "type=SYSCALL uid=100000 gid=wheel\n")
    == Run { streams: [("web", "type=SYSCALL uid=0 gid=wheel\n")] }
}

test "a garbled group stays for a viewer with no group map, whatever others have" with scenarios {
  maps: MapFiles = [("db.uid_map", "0 100000 65536")]
  expect rewrite(maps + container, "type=SYSCALL uid=100000 gid=wheel\n") == Run {
    ending: garbled("1 user or group field"),
    streams: [
      ("db", "type=SYSCALL uid=0 gid=wheel\n"),
      ("web", "type=SYSCALL uid=0 gid=65534 orig_gid=wheel\n"),
    ],
  }
}

test "a value that only starts with a listed ID is still garbled" with scenarios {
  expect rewrite(container, "type=SYSCALL auid=700001 uid=700001x\n", "--keep-users 700001")
    == Run {
      ending: garbled("1 user or group field"),
      streams: [("web", "type=SYSCALL auid=700001 uid=65534 orig_uid=700001x\n")],
    }
}

test "a last line with no newline is written, and reported" with scenarios {
  maps: MapFiles = [
    ("web.gid_map", "0 1000 1\n500 100000 1000"),
    ("web.uid_map", "0 1000 1\n1 100000 65536"),
  ]
  expect rewrite(maps, "type=SYSCALL uid=100033\ntype=SYSCALL uid=1000", each("", "in")) == Run {
    ending: failure(1, cut_off),
    streams: [("web", "type=SYSCALL uid=34\ntype=SYSCALL uid=0")],
  }
}

test "a garbled ID is reported beside a record that's cut off" with scenarios {
  stderr = garbled("1 user or group field").stderr + failure(1, cut_off).stderr
  expect rewrite(container, "type=SYSCALL uid=root\ntype=SYSCALL uid=100033 comm=\"ngi") == Run {
    ending: CommandResult { exit_code: 1, stderr },
    streams: [("web", "type=SYSCALL uid=65534 orig_uid=root\ntype=SYSCALL uid=33 comm=\"ngi")],
  }
}

test "another failure keeps its exit code when the last record is cut off" with scenarios {
  Library.translate.answer_next(:ok([:unset]))
  expect rewrite([("db.map", "1000 0 1")], "uid=1").ending
    == failure(4, "the map library failed: it gave a wrong answer for ID 1 in db")
}
