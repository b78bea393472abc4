const low = Range { recorded: 0, shown: 100, count: 10 }
const high = Range { recorded: 10, shown: 90, count: 10 }

test "ranges may touch, but not overlap or be out of order" {
  expect IdMap.of([]) is not none
  expect IdMap.of([low, high]) is not none
  expect IdMap.of([high, low]) is none
  expect IdMap.of([low, low]) is none
  expect IdMap.of([low, Range { ..high, recorded: 9 }]) is none
  expect IdMap.of([low, Range { ..high, shown: 91 }]) is none
}

test "only the right answer is confirmed" {
  map = IdMap.of([low, high]) else panic("these ranges don't overlap")
  expect map.confirms(9, :mapped(109, low)) and map.confirms(10, :mapped(90, high))
  expect map.confirms(20, :overflow) and map.confirms(unset_id, :unset)

  expect not map.confirms(9, :mapped(108, low))
  expect not map.confirms(10, :mapped(110, low))
  expect not map.confirms(20, :mapped(7, Range { recorded: 20, shown: 7, count: 1 }))
  expect not map.confirms(19, :overflow)
  expect not map.confirms(unset_id, :overflow)
  expect not map.confirms(20, :unset)
}
