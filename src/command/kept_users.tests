// The users that --keep-users lists.
import server/scenarios { read_file, run_command }
import ../main { MapFiles, Run, command, failure, rewrite, with_tool }

const container: MapFiles = [("web.gid_map", "0 200000 65536"), ("web.uid_map", "0 100000 65536")]
const plain_and_empty: MapFiles = [("db.map", "1000 0 1"), ("new.gid_map", ""), ("new.uid_map", "")]

const by_admins =
  "type=SYSCALL auid=700001 uid=100033 euid=700002 suid=700003 fsuid=4294967295 gid=700001\n"

test "a listed user keeps its number, and a group of that number doesn't" with scenarios {
  web = "type=SYSCALL auid=700001 uid=33 euid=65534 orig_euid=700002"
    + " suid=700003 fsuid=4294967295 gid=65534 orig_gid=700001\n"
  expect rewrite(container, by_admins, "--keep-users 700001,700003")
    == Run { streams: [("web", web)] }
}

test "no user keeps its number unless it's listed" with scenarios {
  web = "type=SYSCALL auid=65534 orig_auid=700001 uid=33 euid=65534 orig_euid=700002"
    + " suid=65534 orig_suid=700003 fsuid=4294967295 gid=65534 orig_gid=700001\n"
  expect rewrite(container, by_admins) == Run { streams: [("web", web)] }
}

test "several lists of users add up" with scenarios {
  web = "type=SYSCALL auid=65534 orig_auid=700001 uid=33 euid=700002"
    + " suid=700003 fsuid=4294967295 gid=65534 orig_gid=700001\n"
  expect rewrite(container, by_admins, "--keep-users 700003 --keep-users 700002")
    == Run { streams: [("web", web)] }
}

test "users are kept with either kind of map, even an empty one" with scenarios {
  input = """
    type=USER_LOGIN uid=1000 auid=4294967294 msg='op=login id=0700001 acct="uid=0700001"'
    type=ADD_GROUP auid=700001 id=700001

    """
  db = """
    type=USER_LOGIN uid=0 auid=4294967294 msg='op=login id=700001 acct="uid=0700001"'
    type=ADD_GROUP auid=700001 id=700001

    """
  new = """
    type=USER_LOGIN uid=65534 orig_uid=1000 auid=4294967294 msg='op=login id=700001 acct="uid=0700001"'
    type=ADD_GROUP auid=700001 id=65534 orig_id=700001

    """
  expect rewrite(plain_and_empty, input, "--keep-users 4294967294,700001,700001")
    == Run { streams: [("db", db), ("new", new)] }
}

test "a listed user that a range covers is still mapped" with scenarios {
  expect rewrite(container, "uid=100033\n", "--keep-users 100033")
    == Run { streams: [("web", "uid=33\n")] }
}

test "a listed user is never shown as another, and other viewers still keep it" with scenarios {
  db = "uid=65534 orig_uid=0 euid=0\n"
  new = "uid=0 euid=65534 orig_euid=1000\n"
  expect rewrite(plain_and_empty, "uid=0 euid=1000\n", "--keep-users 0")
    == Run { streams: [("db", db), ("new", new)] }
}

test "a listed number that a container shows for another user overflows, with no message"
    with scenarios {
  maps: MapFiles = [("db.uid_map", "0 200000 1000"), ("web.uid_map", "0 100000 65536")]
  db = "type=SYSCALL auid=1000 uid=65534 orig_uid=101000\n"
  web = "type=SYSCALL auid=65534 orig_auid=1000 uid=1000\n"
  expect rewrite(maps, "type=SYSCALL auid=1000 uid=101000\n", "--keep-users 1000")
    == Run { streams: [("db", db), ("web", web)] }
}

test "a bad list of users is quoted, and refused before anything is created" with scenarios {
  list = each("700001,admin", "4294967296", "700001,", "4294967295", "", "1, 2", "-1", "--out")
  advice = "expected numbers from 0 to 4294967294, with commas and no spaces"
  with_tool(() => {
    expect run_command("{command} --keep-users '{list}' in")
      == failure(2, "--keep-users \"{list}\": {advice}")
    expect read_file("out/web.log") is none
  })
}
