const low = Range { recorded: 0, shown: 100, count: 10 }
const high = Range { recorded: 10, shown: 90, count: 10 }

test "ranges may touch, but not overlap or be out of order" {
  expect IdMap.of([]) is not none
  expect IdMap.of([low, high]) is not none
  expect IdMap.of([high, low]) is none
  expect IdMap.of([low, low]) is none
  expect IdMap.of([low, Range { ..high, recorded: 9 }]) is none
  expect IdMap.of([low, Range { ..high, shown: 91 }]) is none
}

test "only the right answer is confirmed" {
  map = IdMap.of([low, high]) else panic("these ranges don't overlap")
  expect map.confirms(9, :mapped(109, low)) and map.confirms(10, :mapped(90, high))
  expect map.confirms(20, :overflow) and map.confirms(unset_id, :unset)

  expect not map.confirms(9, :mapped(108, low))
  expect not map.confirms(10, :mapped(110, low))
  expect not map.confirms(20, :mapped(7, Range { recorded: 20, shown: 7, count: 1 }))
  expect not map.confirms(19, :overflow)
  expect not map.confirms(unset_id, :overflow)
  expect not map.confirms(20, :unset)
}

fn as_itself(id: KeptId) -> Range { Range { recorded: id, shown: id, count: 1 } }

test "each listed ID gets one range, in order" {
  map = IdMap.of([low, high]) else panic("these ranges don't overlap")
  expect map.keeping([4_294_967_294, 110, 20, 89, 110]).ranges
    == [low, high, as_itself(20), as_itself(89), as_itself(110), as_itself(4_294_967_294)]
}

test "a listed ID that the map has on either side changes nothing" {
  map = IdMap.of([low, high]) else panic("these ranges don't overlap")
  expect map.keeping([u32(each(0..20))]).ranges == [low, high]
  expect map.keeping([each(90, 99, 100, 109)]).ranges == [low, high]
  expect map.keeping([]).ranges == [low, high]
}

test "an empty map keeps every listed ID" {
  map = IdMap.of([]) else panic("no ranges can't overlap")
  expect map.keeping([65_534, 0]).ranges == [as_itself(0), as_itself(65_534)]
}
