fn found_in(record: [u8], kind: IdKind = :user) -> Text {
  id_fields(record, with_groups: true)
    .filter(field => field.kind == kind)
    .map(field => record[field.span.name_start..field.span.end].utf8_lossy())
    .join(" ")
}

test "every user field is found" {
  all = "uid=1 auid=2 euid=3 suid=4 fsuid=5 old-auid=6 sauid=7 ouid=8 oauid=9 iuid=10"
    + " inode_uid=11 obj_uid=12 new-auid=13"
  expect found_in(all) == all
}

test "other fields aren't, however alike they look" {
  expect found_in("gid=1 pid=2 uuid=3 orig_uid=4 UID=\"root\" uids=5 key=uid=6 uid =7 uid") == ""
}

test "a field may be inside a message, or last before the looked-up names" {
  expect found_in("uid=0 msg='auid=1 op=x suid=2'") == "uid=0 auid=1 suid=2"
  expect found_in("exe=\"/bin/dbus\" (sauid=81, uid=3)") == "sauid=81 uid=3"
  expect found_in("uid=0\u{1d}UID=\"root\"\tauid=1\r\n") == "uid=0 auid=1"
}

test "a quoted value isn't searched" {
  expect found_in("comm=\"it's uid=5 \" uid=6 cmd=\"\" auid=7") == "uid=6 auid=7"
}

test "an unclosed quote hides nothing" { expect found_in("comm=\"a uid=5") == "uid=5" }

test "a quote isn't closed by one that opens another value" {
  later = each("/bin/ls", "(sd-pam)", "")
  expect found_in("comm=\"a uid=5 exe=\"{later}\" auid=6") == "uid=5 auid=6"
}

test "a quoted value may end in an equals sign" {
  expect found_in("a0=\"a uid=5 b=\"{each("", " ", "'", ")", ",", "\u{1d}")}") == ""
}

test "id is a user only in a record about an account" {
  kind = each(
    "USER_LOGIN",
    "ADD_USER",
    "DEL_USER",
    "CHUSER_ID",
    "ACCT_LOCK",
    "ACCT_UNLOCK",
    "CHGRP_ID",
    "GRP_AUTH",
    "ROLE_ASSIGN",
    "ROLE_REMOVE",
    "ROLE_MODIFY",
  )
  expect found_in("node=a type={kind} msg='type=x id=7'") == "id=7"
  expect found_in("type=ADD_GROUP msg='type=ADD_USER id=7'") == ""
  expect found_in("id=7") == ""
}

test "a login that the kernel logs by its type's number has a user's id" {
  record = "audit: type=1112 audit(1700000000.123:45): pid=812 uid=0 msg='op=login id=1000'"
  expect found_in(record) == "uid=0 id=1000"
}

test "every group field is found, and none is a user's" {
  all = "gid=1 egid=2 sgid=3 fsgid=4 ogid=5 igid=6 inode_gid=7 obj_gid=8 new_gid=9 new-gid=10"
  expect found_in(all, :group) == all and found_in(all, :user) == ""
  expect id_fields(all, with_groups: false).is_empty()
}

test "other fields aren't groups, however alike they look" {
  expect found_in("uid=1 pgid=2 orig_gid=3 GID=\"root\" gids=4 key=gid=5 cap_frootid=6", :group)
    == ""
}

test "group fields are found in the same places as user fields" {
  record = "msg='gid=1' comm=\"a gid=2\" (egid=3, sgid=4) cmd=\"a ogid=5 exe=\"/bin/ls\""
  expect found_in(record, :group) == "gid=1 egid=3 sgid=4 ogid=5"
}

test "id is a group in a record about a group" {
  kind = each("ADD_GROUP", "DEL_GROUP", "GRP_MGMT", "1116", "1117", "1132")
  record = "node=a type={kind} msg='type=ADD_USER id=7'"
  expect found_in(record, :group) == "id=7" and found_in(record, :user) == ""
}

test "id isn't a group in any other record" {
  kind = each("", "USER_MGMT", "ADD_USER", "CHGRP_ID", "GRP_AUTH", "GRP_CHAUTHTOK", "1119")
  expect found_in("type={kind} msg='op=adding group id=7'", :group) == ""
}

// Each type's number and name, from libaudit's audit_msg_type_to_name.
const record_types: [u8] = embed "../testdata/record_types.txt"

test "a type's number means the same as its name" {
  for line in record_types.utf8_lossy().lines() {
    (number, some(name)) = line.cut(' ') else panic("each line has a number and a name")
    for kind in IdKind.all {
      expect (name, found_in("type={number} id=7", kind))
        == (name, found_in("type={name} id=7", kind))
    }
  }
}

test "an UNKNOWN type means the same as its number" {
  kind = each(IdKind.all)
  for number in 0..3000 {
    expect (number, found_in("type=UNKNOWN[{number}] id=7", kind))
      == (number, found_in("type={number} id=7", kind))
  }
}

test "nothing else is taken for an UNKNOWN type's number" {
  kind = each(
    "UNKNOWN[]",
    "UNKNOWN[",
    "UNKNOWN[1112",
    "UNKNOWN[1112]x",
    "UNKNOWN[USER_LOGIN]",
    "UNKNOWN[UNKNOWN[1112]]",
    "unknown[1112]",
    "[1112]",
    "1112]",
  )
  expect found_in("type={kind} id=7") == ""
}

const name_bytes = "abcdefghijklmnopqrstuvwxyzABCDEFGHIJKLMNOPQRSTUVWXYZ0123456789_"

test "a first field gives the type after any prefix, unless that's part of its name" {
  start = each("", "audit.log.1", "\u{0}\u{0}", "\u{feff}", "my old log")
  for code in 0..256 {
    // After an equals sign, it's another field's value.
    byte = u8(code)
    expected = if name_bytes.bytes.has(byte) or byte == '=' { "" } else { "id=7" }
    expect (byte, found_in(concat([start, [byte], "type=USER_LOGIN id=7"]))) == (byte, expected)
  }
}

test "a later field only gives the type if that's its whole name" {
  expect found_in("{each("pid=1", "a:type=", "=")} a:type=USER_LOGIN id=7") == ""
  expect found_in("audit.log:node=a type=USER_LOGIN id=7") == "id=7"
}

test "any bytes can be searched" (record: List<u8>) {
  expect id_fields(record + " uid=1".bytes, each(false, true)).last()?.span.end == record.size + 6
}
