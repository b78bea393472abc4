test "the lists add up" {
  expect parse([]) == []
  expect parse(["700003,0,700003", "4294967294"]) == [700_003, 0, 700_003, 4_294_967_294]
}

test "a number may have leading zeros" {
  expect parse(["0700001,00,000000000000000000000000007"]) == [700_001, 0, 7]
}

test "the first list with anything but numbers and single commas is refused whole" {
  list = each("", ",", "1,", ",1", "1,,2", "1, 2", " 1", "1\n", "1;2", "1-5", "1,admin", "1_000")
  expect parse(["7", list, "x"]) fails BadList { list }
}

test "a number has no sign, and is below the unset ID" {
  list =
    each("-1", "-0", "+1", "0x1", "1.0", "٣", "4294967295", "4294967296", "18446744073709551617")
  expect parse([list]) fails BadList { list }
}

const low = Range { recorded: 0, shown: 100, count: 10 }
const high = Range { recorded: 10, shown: 90, count: 10 }

fn as_itself(id: KeptId) -> Range { Range { recorded: id, shown: id, count: 1 } }

test "each listed ID gets one range, in order" {
  map = IdMap.of([low, high]) else panic("these ranges don't overlap")
  expect add_to(map, [4_294_967_294, 110, 20, 89, 110]).ranges
    == [low, high, as_itself(20), as_itself(89), as_itself(110), as_itself(4_294_967_294)]
}

test "a listed ID that the map has on either side changes nothing" {
  map = IdMap.of([low, high]) else panic("these ranges don't overlap")
  expect add_to(map, [u32(each(0..20))]).ranges == [low, high]
  expect add_to(map, [each(90, 99, 100, 109)]).ranges == [low, high]
  expect add_to(map, []).ranges == [low, high]
}

test "an empty map keeps every listed ID" {
  map = IdMap.of([]) else panic("no ranges can't overlap")
  expect add_to(map, [65_534, 0]).ranges == [as_itself(0), as_itself(65_534)]
}
