import ./ids { Range }

// Rewrites for a viewer that sees 1000 as 5000, and no other user.
fn rewritten(text: [u8]) -> List<u8> {
  batch = Batch.parse(text)
  views = Map.of(
    batch.user_ids(),
    id => (
      id,
      match id {
        1000 => View.mapped(5000, Range { inside: 1000, outside: 5000, count: 1 })
        4_294_967_295 => View.unset
        else => View.overflow
      },
    ),
  )
  batch.rewrite(views)
}

test "mapped, unmapped and unset IDs" {
  expect rewritten("auid=4294967295 uid=1000 gid=1000 euid=7 res=1\n")
    == "auid=4294967295 uid=5000 gid=1000 euid=65534 orig_euid=7 res=1\n".bytes
}

// Whole records as auditd and the kernel write them, with `user` in each user field.
fn sample_log(user: Int) -> Text {
  """
    type=SYSCALL msg=audit(1700000000.123:45): arch=c000003e syscall=59 success=yes exit=0 a0=1000 items=2 ppid=1000 pid=1001 auid=4294967295 uid={user} gid=1000 euid={user} suid={user} fsuid={user} egid=1000 tty=(none) ses=1000 comm="(sd-pam)" exe="/usr/bin/env" subj=u:r:t:s0:c1,c2 key=(null)\u{1d}ARCH=x86_64 AUID="unset" UID="ann"
    type=EXECVE msg=audit(1700000000.123:45): argc=3 a0="env" a1="uid=1000" a2="LANG="
    node=a type=PATH msg=audit(1700000000.123:45): item=0 name="/it's" inode=1000 ouid={user} ogid=1000
    type=LOGIN msg=audit(1700000000.124:46): pid=812 uid={user} old-auid=4294967295 auid={user} res=1
    type=USER_AVC msg=audit(1700000000.125:47): uid={user} msg='avc:  denied  \{ send_msg } exe="/usr/bin/dbus-daemon" sauid={user} addr=? terminal=?'
    type=ADD_GROUP msg=audit(1700000000.126:48): uid={user} msg='op=adding group id=1000 res=success'
    [   12.345678] audit: type=1112 audit(1700000000.127:49): uid={user} msg='op=login id={user} res=success'
    """
}

test "a sample of a log" { expect rewritten(sample_log(1000)) == sample_log(5000).bytes }

test "a field that appears twice keeps each original beside it" {
  expect rewritten("uid=7 msg='uid=08'") == "uid=65534 orig_uid=7 msg='uid=65534 orig_uid=08'".bytes
}

test "the overflow ID is itself looked up" {
  expect rewritten("uid=65534") == "uid=65534 orig_uid=65534".bytes
}

test "a value that names nobody is left alone" {
  record = "auid={each("-1", "unset", "?", "", "04294967295")} res=1"
  expect rewritten(record) == record.bytes and Batch.parse(record).garbled_count() == 0
}

test "a value that isn't an ID is never passed off as one" {
  // 4294968296 is 1000 more than 2^32.
  value = each("root", "4294968296", "99999999999999999999", "-2", "+1000", "1000x", "\"1000\"")
  expect rewritten("uid={value}") == "uid=65534 orig_uid={value}".bytes
  expect Batch.parse("uid={value}").garbled_count() == 1
}

test "a quote or a type doesn't reach into the next record" {
  expect rewritten("type=ADD_USER a=\"\nid=7 uid=1000 b=\"\n")
    == "type=ADD_USER a=\"\nid=7 uid=5000 b=\"\n".bytes
}

test "line endings and bytes that aren't UTF-8 are kept" {
  expect rewritten(concat([[0xff, 0], " uid=1000\r\n\nuid=1000"]))
    == concat([[0xff, 0], " uid=5000\r\n\nuid=5000"])
}

test "records are rewritten alike, together or apart" (first: List<u8>, second: List<u8>) {
  (one, two) = (first + " uid=7\n".bytes, second + " uid=1000".bytes)
  expect rewritten(one + two) == rewritten(one) + rewritten(two)
}
