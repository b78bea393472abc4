import ./ids { Range }

// The views of a map that shows 1000 as `shown`, and covers nothing else.
fn views_of(asked: [Id], shown: u16) -> Map<Id, View> {
  Map.of(
    asked,
    id => (
      id,
      match id {
        1000 => View.mapped(shown, Range { recorded: 1000, shown: shown, count: 1 })
        4_294_967_295 => View.unset
        else => View.overflow
      },
    ),
  )
}

// Rewrites for a viewer that sees user 1000 as 5000, and any group map shows group 1000 as 6000.
fn rewritten(text: [u8], has_group_map: Bool = false) -> List<u8> {
  batch = Batch.parse(text, with_groups: true)
  batch.rewrite(Views {
    users: views_of(batch.ids_of(:user), 5000),
    groups: if has_group_map { views_of(batch.ids_of(:group), 6000) } else { none },
  })
}

test "mapped, unmapped and unset IDs" {
  expect rewritten("auid=4294967295 uid=1000 gid=1000 euid=7 res=1\n")
    == "auid=4294967295 uid=5000 gid=1000 euid=65534 orig_euid=7 res=1\n".bytes
}

// Whole records as auditd and the kernel write them, with `user` and `group` in their fields.
fn sample_log(user: Int, group: Int = 1000) -> Text {
  """
    type=SYSCALL msg=audit(1700000000.123:45): arch=c000003e syscall=59 success=yes exit=0 a0=1000 items=2 ppid=1000 pid=1001 auid=4294967295 uid={user} gid={group} euid={user} suid={user} fsuid={user} egid={group} tty=(none) ses=1000 comm="(sd-pam)" exe="/usr/bin/env" subj=u:r:t:s0:c1,c2 key=(null)\u{1d}ARCH=x86_64 AUID="unset" UID="ann"
    type=EXECVE msg=audit(1700000000.123:45): argc=3 a0="env" a1="uid=1000" a2="LANG="
    node=a type=PATH msg=audit(1700000000.123:45): item=0 name="/it's" inode=1000 ouid={user} ogid={group}
    type=LOGIN msg=audit(1700000000.124:46): pid=812 uid={user} old-auid=4294967295 auid={user} res=1
    type=USER_AVC msg=audit(1700000000.125:47): uid={user} msg='avc:  denied  \{ send_msg } exe="/usr/bin/dbus-daemon" sauid={user} addr=? terminal=?'
    type=ADD_GROUP msg=audit(1700000000.126:48): uid={user} msg='op=adding group id={group} res=success'
    [   12.345678] audit: type=1112 audit(1700000000.127:49): uid={user} msg='op=login id={user} res=success'
    """
}

test "a sample of a log" { expect rewritten(sample_log(1000)) == sample_log(5000).bytes }

test "a sample of a log, for a viewer with a group map" {
  expect rewritten(sample_log(1000), has_group_map: true) == sample_log(5000, 6000).bytes
}

test "a group field follows the rules of a user field, or else stays byte for byte" {
  record = "gid=01000 egid=0 sgid=4294967295 fsgid={each("-1", "unset", "n/a", "?", "")} ogid=wheel"
  expected = record
    .replace("01000", "6000")
    .replace("egid=0", "egid=65534 orig_egid=0")
    .replace("wheel", "65534 orig_ogid=wheel")
  expect rewritten(record, has_group_map: true) == expected.bytes
  expect rewritten(record, has_group_map: false) == record.bytes
}

test "a field that appears twice keeps each original beside it" {
  expect rewritten("uid=7 msg='uid=08'") == "uid=65534 orig_uid=7 msg='uid=65534 orig_uid=08'".bytes
}

test "the overflow ID is itself looked up" {
  expect rewritten("uid=65534") == "uid=65534 orig_uid=65534".bytes
}

test "a value that names nobody is left alone" {
  record = "auid={each("-1", "unset", "n/a", "?", "", "04294967295")} res=1"
  expect rewritten(record) == record.bytes and Batch.parse(record, false).garbled_count() == 0
}

test "a value that isn't an ID is never passed off as one" {
  // 4294968296 is 1000 more than 2^32.
  value = each("root", "4294968296", "99999999999999999999", "-2", "+1000", "1000x", "\"1000\"")
  expect rewritten("uid={value}") == "uid=65534 orig_uid={value}".bytes
  expect Batch.parse("uid={value}", false).garbled_count() == 1
}

test "only exactly n/a names nobody" {
  value = each("N/A", "n/a1", "na", "n/", "\"n/a\"")
  expect rewritten("uid={value}") == "uid=65534 orig_uid={value}".bytes
}

test "a quote or a type doesn't reach into the next record" {
  expect rewritten("type=ADD_USER a=\"\nid=7 uid=1000 b=\"\n")
    == "type=ADD_USER a=\"\nid=7 uid=5000 b=\"\n".bytes
}

test "line endings and bytes that aren't UTF-8 are kept" {
  expect rewritten(concat([[0xff, 0], " uid=1000\r\n\nuid=1000"]))
    == concat([[0xff, 0], " uid=5000\r\n\nuid=5000"])
}

test "records are rewritten alike, together or apart" (first: List<u8>, second: List<u8>) {
  (one, two) = (first + " uid=7\n".bytes, second + " uid=1000".bytes)
  expect rewritten(one + two) == rewritten(one) + rewritten(two)
}
