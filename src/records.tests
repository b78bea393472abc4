import ./ids { Range }

// Rewrites for a viewer that sees 1000 as 5000, and no other user.
fn rewritten(text: [u8]) -> List<u8> {
  batch = Batch.parse(text)
  views = Map.of(
    batch.user_ids(),
    id => (
      id,
      match id {
        1000 => View.mapped(5000, Range { inside: 1000, outside: 5000, count: 1 })
        4_294_967_295 => View.unset
        else => View.overflow
      },
    ),
  )
  batch.rewrite(views)
}

test "mapped, unmapped and unset IDs" {
  expect rewritten("auid=4294967295 uid=1000 gid=1000 euid=7 res=1\n")
    == "auid=4294967295 uid=5000 gid=1000 euid=65534 orig_euid=7 res=1\n".bytes
}

test "a field that appears twice keeps each original beside it" {
  expect rewritten("uid=7 msg='uid=08'") == "uid=65534 orig_uid=7 msg='uid=65534 orig_uid=08'".bytes
}

test "the overflow ID is itself looked up" {
  expect rewritten("uid=65534") == "uid=65534 orig_uid=65534".bytes
}

test "a value that names nobody is left alone" {
  record = "auid={each("-1", "unset", "?", "", "04294967295")} res=1"
  expect rewritten(record) == record.bytes and Batch.parse(record).garbled_count() == 0
}

test "a value that isn't an ID is never passed off as one" {
  // 4294968296 is 1000 more than 2^32.
  value = each("root", "4294968296", "99999999999999999999", "-2", "+1000", "1000x", "\"1000\"")
  expect rewritten("uid={value}") == "uid=65534 orig_uid={value}".bytes
  expect Batch.parse("uid={value}").garbled_count() == 1
}

test "a quote or a type doesn't reach into the next record" {
  expect rewritten("type=ADD_USER a=\"\nid=7 uid=1000 b=\"\n")
    == "type=ADD_USER a=\"\nid=7 uid=5000 b=\"\n".bytes
}

test "line endings and bytes that aren't UTF-8 are kept" {
  expect rewritten(concat([[0xff, 0], " uid=1000\r\n\nuid=1000"]))
    == concat([[0xff, 0], " uid=5000\r\n\nuid=5000"])
}

test "records are rewritten alike, together or apart" (first: List<u8>, second: List<u8>) {
  (one, two) = (first + " uid=7\n".bytes, second + " uid=1000".bytes)
  expect rewritten(one + two) == rewritten(one) + rewritten(two)
}
