// Reads the lists that --keep-users is given.
import ./ids { Id, KeptId }

pub data BadList { list: Text }

pub const advice = "expected numbers from 0 to 4294967294, with commas and no spaces"

// Numbers from 0 to 4294967294, with a comma between each two.
pub spec fn is_valid(list: [u8]) -> Bool {
  every word in words_in(list) {
    ids.number_in(word) is some(number) and number <= 4_294_967_294
  }
}

pub spec fn has_number(list: [u8], id: Id) -> Bool {
  any word in words_in(list) { ids.number_in(word) == id }
}

spec fn words_in(list: [u8]) -> List<List<u8>> { list.split_where(byte => byte == ',') }

// Returns the IDs in all of the lists.
pub fn parse(lists: [Text]) -> List<KeptId> {
  claim succeeds == every list in lists { is_valid(list.bytes) }
  claim every id: KeptId {
    if succeeds {
      result.has(id) == any list in lists { has_number(list.bytes, id) }
    }
  }

  var kept = List<KeptId>()
  for list in lists { kept.append(parse_list(list) else fail BadList { list }) }
  kept
}

fn parse_list(list: [u8]) -> List<KeptId>? {
  claim (result is not none) == is_valid(list)
  claim every id: KeptId {
    if result is some(kept) { kept.has(id) == has_number(list, id) }
  }

  var kept = List<KeptId>()
  for word in list.split_where(byte => byte == ',') {
    kept.push(try KeptId.of(try ids.parse_number(word)))
  }

  kept
}
