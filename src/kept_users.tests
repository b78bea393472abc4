test "the lists add up" {
  expect parse([]) == []
  expect parse(["700003,0,700003", "4294967294"]) == [700_003, 0, 700_003, 4_294_967_294]
}

test "a number may have leading zeros" {
  expect parse(["0700001,00,000000000000000000000000007"]) == [700_001, 0, 7]
}

test "the first list with anything but numbers and single commas is refused whole" {
  list = each("", ",", "1,", ",1", "1,,2", "1, 2", " 1", "1\n", "1;2", "1-5", "1,admin", "1_000")
  expect parse(["7", list, "x"]) fails BadList { list }
}

test "a number has no sign, and is below the unset ID" {
  list =
    each("-1", "-0", "+1", "0x1", "1.0", "٣", "4294967295", "4294967296", "18446744073709551617")
  expect parse([list]) fails BadList { list }
}
