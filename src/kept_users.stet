// The users that --keep-users lists: reading the lists, and adding those users to a viewer's map.
import ./ids { Id, IdMap, Range }

// A user who's known by one number everywhere, as --keep-users says.
pub type KeptId = Id where it != ids.unset_id

pub data BadList { list: Text }

pub const advice = "expected numbers from 0 to 4294967294, with commas and no spaces"

// Numbers from 0 to 4294967294, with a comma between each two.
pub spec fn is_valid(list: [u8]) -> Bool {
  every word in words_in(list) {
    ids.number_in(word) is some(number) and number <= 4_294_967_294
  }
}

pub spec fn has_number(list: [u8], id: Id) -> Bool {
  any word in words_in(list) { ids.number_in(word) == id }
}

spec fn words_in(list: [u8]) -> List<List<u8>> { list.split_where(byte => byte == ',') }

// Returns the IDs in all of the lists.
pub fn parse(lists: [Text]) -> List<KeptId> {
  claim succeeds == every list in lists { is_valid(list.bytes) }
  claim every id: KeptId {
    if succeeds {
      result.has(id) == any list in lists { has_number(list.bytes, id) }
    }
  }

  var kept = List<KeptId>()
  for list in lists { kept.append(parse_list(list) else fail BadList { list }) }
  kept
}

fn parse_list(list: [u8]) -> List<KeptId>? {
  claim (result is not none) == is_valid(list)
  claim every id: KeptId {
    if result is some(kept) { kept.has(id) == has_number(list, id) }
  }

  var kept = List<KeptId>()
  for word in list.split_where(byte => byte == ',') {
    kept.push(try KeptId.of(try ids.parse_number(word)))
  }

  kept
}

// Adds a range that shows an ID as itself, for each listed ID that the map has on neither side. So
// a covered ID stays mapped, and a listed one is never mistaken for the user who's shown as it.
pub fn add_to(map: IdMap, listed: [KeptId]) -> IdMap {
  claim keeps(map.ranges, listed, result.ranges)
  claim never panics

  added = free_among(map, listed).map(id => Range { recorded: id, shown: id, count: 1 })
  IdMap.of((map.ranges + added).sorted_by(range => range.recorded))
    else panic("the added ranges overlap nothing")
}

fn free_among(map: IdMap, listed: [KeptId]) -> List<KeptId> {
  claim every id: KeptId {
    result.has(id) == (listed.has(id) and is_free(map.ranges, id))
  }

  claim result.all_distinct(id => id)

  by_shown = map.ranges.sorted_by(range => range.shown)
  var free = Set<KeptId>()
  for at, id in listed {
    invariant every each: KeptId {
      free.has(each) == (listed[..at].has(each) and is_free(map.ranges, each))
    }

    if map.range_covering(id) is none and not shows_any_id_as(by_shown, id) { free.add(id) }
  }

  free.keys()
}

fn shows_any_id_as(by_shown: [Range], id: Id) -> Bool {
  proved require every j in 0..by_shown.size {
    every i in 0..j { by_shown[i].shown + by_shown[i].count <= by_shown[j].shown }
  }

  claim result == any range in by_shown { range.shown <= id < range.shown + range.count }

  after = by_shown.partition_point(range => range.shown <= id)
  by_shown.get(after - 1) is some(nearest) and id - nearest.shown < nearest.count
}

// Whether `ranges` has those in `own`, one for each listed ID that's free, and no others.
pub spec fn keeps(own: [Range], listed: [KeptId], ranges: [Range]) -> Bool {
  added =
    listed.filter(id => is_free(own, id)).map(id => Range { recorded: id, shown: id, count: 1 })
  (every range in own + added { ranges.has(range) })
    and every range in ranges { own.has(range) or added.has(range) }
}

// Whether no range covers `id`, or shows any ID as it.
pub spec fn is_free(ranges: [Range], id: Id) -> Bool {
  every range in ranges {
    not (range.recorded <= id < range.recorded + range.count)
      and not (range.shown <= id < range.shown + range.count)
  }
}
