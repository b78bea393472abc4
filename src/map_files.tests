fn ranges_in(contents: [u8], format: Format = :map) -> List<(u32, u32, u32)>? {
  (try parse(contents, format)).ranges.map(range => (range.recorded, range.shown, range.count))
}

test "ranges may come in any order, with padding, comments and blank lines" {
  expect ranges_in("# users\n\n      7\t0020  3 # staff\r\n0 1 2") == [(0, 1, 2), (7, 20, 3)]
  expect ranges_in("1 1 1#\r2\u{b}2\u{c}1\n") == [(1, 1, 1), (2, 2, 1)]
  expect ranges_in("0 0 4294967295") == [(0, 0, 4_294_967_295)]
  expect ranges_in("") == []
}

test "a line that isn't a range refuses the map" {
  line = each("1 2", "1 2 3 4", "1 2 #3", "-1 2 3", "+1 2 3", "0x1 2 3", "4294967297 2 3")
  expect parse("100 100 1\n{line}", each(Format.all)) is none
}

test "a range can't be empty, or include the unset ID" {
  expect parse(each("1 2 0", "4294967295 0 1", "0 4294967294 2"), each(Format.all)) is none
}

test "ranges can't overlap or be repeated" {
  contents = each("9 200 5\n0 100 10", "0 109 5\n50 100 10", "1 2 3\n1 2 3")
  expect parse(contents, each(Format.all)) is none
}

test "the kernel's lines have the host's IDs second" {
  expect ranges_in(
    "         0     100000      65536\n     70000       1000          1\n",
    each(Format.uid_map, :gid_map),
  ) == [(1000, 70_000, 1), (100_000, 0, 65_536)]
}

test MapName.of {
  "web.map"       => MapName { namespace: "web", format: :map }
  "db.v2.map"     => MapName { namespace: "db.v2", format: :map }
  ".a.map"        => MapName { namespace: ".a", format: :map }
  "web.uid_map"   => MapName { namespace: "web", format: :uid_map }
  "web.gid_map"   => MapName { namespace: "web", format: :gid_map }
  "a.map.uid_map" => MapName { namespace: "a.map", format: :uid_map }
  "a.uid_map.map" => MapName { namespace: "a.uid_map", format: :map }
  ".map"          => none
  "..map"         => none
  "..uid_map"     => none
  ".gid_map"      => none
  "uid_map"       => none
  "web.MAP"       => none
  "web.map~"      => none
}
