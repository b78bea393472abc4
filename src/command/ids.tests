// Which map each field goes through, and what its ID becomes.
import server/scenarios
import ../main { MapFiles, Run, rewrite }

const users_only: MapFiles = [("web.uid_map", "0 100000 65536")]
const container: MapFiles = [("web.gid_map", "0 200000 65536"), ("web.uid_map", "0 100000 65536")]

test "the kernel's uid_map shows the host's users as the container's" with scenarios {
  input = "type=SYSCALL uid=100000 euid=165535 suid=165536 fsuid=0\n"
  web = "type=SYSCALL uid=0 euid=65535 suid=65534 orig_suid=165536 fsuid=65534 orig_fsuid=0\n"
  expect rewrite(users_only, input) == Run { streams: [("web", web)] }
}

test "a container's users and groups each go through their own map" with scenarios {
  input = """
    type=SYSCALL auid=4294967295 uid=100033 gid=200033 euid=200033 egid=100033 sgid=4294967295 comm="a gid=200001"
    type=PATH ouid=165535 ogid=265535
    type=IPC ouid=165536 ogid=265536

    """
  web = """
    type=SYSCALL auid=4294967295 uid=33 gid=33 euid=65534 orig_euid=200033 egid=65534 orig_egid=100033 sgid=4294967295 comm="a gid=200001"
    type=PATH ouid=65535 ogid=65535
    type=IPC ouid=65534 orig_ouid=165536 ogid=65534 orig_ogid=265536

    """
  expect rewrite(container, input) == Run { streams: [("web", web)] }
}

test "a viewer's groups depend on its own group map alone, even an empty one" with scenarios {
  maps: MapFiles = [
    ("db.gid_map", "5 1000 1"),
    ("db.map", "1000 0 1"),
    ("host.uid_map", "0 0 4294967295"),
    ("new.gid_map", ""),
    ("new.uid_map", "7 1000 1"),
  ]
  input = "type=SYSCALL uid=1000 gid=1000 egid=-1\n"
  db = "type=SYSCALL uid=0 gid=5 egid=-1\n"
  new = "type=SYSCALL uid=7 gid=65534 orig_gid=1000 egid=-1\n"
  expect rewrite(maps, input) == Run { streams: [("db", db), ("host", input), ("new", new)] }
}

test "a record's type decides which map its id goes through" with scenarios {
  maps: MapFiles = [
    ("web.gid_map", "0 1000 1\n500 100000 1000"),
    ("web.uid_map", "0 1000 1\n1 100000 65536"),
  ]
  input = """
    type=ADD_GROUP uid=1000 msg='op=add-group id=100004'
    type=1132 id=100004
    type=ADD_USER id=100004
    type=CHGRP_ID id=100004 new_gid=1000

    """
  web = """
    type=ADD_GROUP uid=0 msg='op=add-group id=504'
    type=1132 id=504
    type=ADD_USER id=5
    type=CHGRP_ID id=5 new_gid=0

    """
  expect rewrite(maps, input) == Run { streams: [("web", web)] }
}

test "a type counts after grep's prefix, and as an unknown number" with scenarios {
  input = """
    audit.log.1:type=USER_LOGIN uid=100000 msg='op=login id=101000'
    12-type=ADD_GROUP id=200005
    type=UNKNOWN[1112] id=101000
    type=UNKNOWN[1116] id=200005

    """
  web = """
    audit.log.1:type=USER_LOGIN uid=0 msg='op=login id=1000'
    12-type=ADD_GROUP id=5
    type=UNKNOWN[1112] id=1000
    type=UNKNOWN[1116] id=5

    """
  expect rewrite(container, input) == Run { streams: [("web", web)] }
}

test "a byte order mark is kept, and doesn't hide the type" with scenarios {
  expect rewrite(container, "\u{feff}type=USER_LOGIN id=101000\n")
    == Run { streams: [("web", "\u{feff}type=USER_LOGIN id=1000\n")] }
}

test "a type isn't guessed from anything else" with scenarios {
  input = """
    nametype=USER_LOGIN id=101000
    pid=1 a:type=USER_LOGIN id=101000
    type=UNKNOWN[1300] id=101000
    audit[812]: USER_LOGIN uid=100000 msg='op=login id=101000'

    """
  web = input.replace("uid=100000", "uid=0")
  expect rewrite(container, input) == Run { streams: [("web", web)] }
}

test "the IDs in a change of group, role or login are rewritten" with scenarios {
  maps: MapFiles = [("db.map", "101000 7 1")]
  input = """
    type=CHGRP_ID msg='op=changing new-gid=200005 id=101000'
    type=ROLE_ASSIGN id=101000
    type=2311 id=5
    type=LOGIN old-auid=4294967295 new-auid=101000

    """
  db = """
    type=CHGRP_ID msg='op=changing new-gid=200005 id=7'
    type=ROLE_ASSIGN id=7
    type=2311 id=65534 orig_id=5
    type=LOGIN old-auid=4294967295 new-auid=7

    """
  web = """
    type=CHGRP_ID msg='op=changing new-gid=5 id=1000'
    type=ROLE_ASSIGN id=1000
    type=2311 id=65534 orig_id=5
    type=LOGIN old-auid=4294967295 new-auid=1000

    """
  expect rewrite(maps + container, input) == Run { streams: [("db", db), ("web", web)] }
}

test "systemd's n/a is left alone" with scenarios {
  input = "type=USER_AVC uid=100000 msg='avc: denied \{ status } for auid=n/a uid=100033 gid=n/a'\n"
  web = "type=USER_AVC uid=0 msg='avc: denied \{ status } for auid=n/a uid=33 gid=n/a'\n"
  expect rewrite(container, input) == Run { streams: [("web", web)] }
}

test "fields are found among quotes and brackets, and line endings are kept" with scenarios {
  input = """
    type=SYSCALL comm="a uid=100005 exe="/bin/ls" auid=100006\u{1d}UID="root"\r

    type=USER_AVC msg='avc: (sauid=100081, uid=0100033) ouid='100033' uuid=100001'

    """
  web = """
    type=SYSCALL comm="a uid=5 exe="/bin/ls" auid=6\u{1d}UID="root"\r

    type=USER_AVC msg='avc: (sauid=81, uid=33) ouid='100033' uuid=100001'

    """
  expect rewrite(users_only, input) == Run { streams: [("web", web)] }
}

test "a mapped 65534 has no original, and a field that names nobody stays" with scenarios {
  nobody = "type=OBJ_PID oauid=-1 auid=unset ouid=? obj_uid= sauid=04294967295\n"
  input = "type=SYSCALL uid=165534 euid=65534 orig_suid=100001\n" + nobody
  web = "type=SYSCALL uid=65534 euid=65534 orig_euid=65534 orig_suid=100001\n" + nobody
  expect rewrite(users_only, input) == Run { streams: [("web", web)] }
}
