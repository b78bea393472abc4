// Where a record's user fields are, as NOTES.md defines them. Only claims use this, and it shares
// nothing with the code in fields.stet.
part proofs/syntax

import ./ids

// The name is `name_start..value_start - 1`, and the value is `value_start..end`.
pub spec data Place { name_start: Int, value_start: Int, end: Int }

pub spec fn is_separator(byte: u8) -> Bool {
  byte is ' ' | '\t' | '\r' | '\n' | '\'' | '(' | ')' | ',' | 0x1d
}

// A value runs to its closing double quote if it has one, and otherwise to the next separator.
pub spec fn value_size(rest: [u8]) -> Int {
  claim 0 <= result <= rest.size

  if rest.size > 0 and rest[0] == '"' and rest[1..].find('"') is some(size) {
    if not starts_value(rest, size + 1) { return size + 2 }
  }

  rest.find_where(byte => is_separator(byte)) else rest.size
}

// Whether a quote opens a value, as in exe="/bin/ls" or comm="(sd-pam)". The second one in a0="x="
// doesn't, since its word ends there.
spec fn starts_value(record: [u8], quote: Int) -> Bool {
  0 < quote < record.size - 1
    and record[quote - 1] == '='
    and (record[quote + 1] == '(' or not is_separator(record[quote + 1]))
}

// The first NAME=VALUE word that starts at `from` or later.
pub spec fn field_from(record: [u8], from: Int) -> Place? {
  decreases record.size - from
  claim if result is some(place) {
    0 <= from <= place.name_start < place.value_start <= place.end <= record.size
  }

  if not (0 <= from <= record.size) { return none }
  name_end = from + try record[from..].find_where(byte => byte == '=' or is_separator(byte))
  if record[name_end] != '=' { return field_from(record, name_end + 1) }
  value_start = name_end + 1
  Place { name_start: from, value_start, end: value_start + value_size(record[value_start..]) }
}

pub spec fn is_user_field(name: [u8], record_type: [u8]) -> Bool {
  is_about_an_account = record_type.starts_with("USER_")
    or record_type is "ADD_USER" | "DEL_USER" | "CHUSER_ID" | "ACCT_LOCK" | "ACCT_UNLOCK"
    or (ids.number_in(record_type) is some(number) and is_account_type(number))

  name is "uid" | "auid" | "euid" | "suid" | "fsuid" | "old-auid" | "sauid"
    or name is "ouid" | "oauid" | "iuid" | "inode_uid" | "obj_uid"
    or (name == "id" and is_about_an_account)
}

// The numbers of those same types.
spec fn is_account_type(number: u32) -> Bool {
  number is 1100..=1102 | 1105..=1109 | 1112..=1115 | 1122..=1125 | 1135..=1137
    or number is 2300 | 2305 | 2306 | 2310 | 2312 | 2313
}

// `record_type` is the first type that the record has given so far, or else is empty.
pub spec fn user_fields_from(record: [u8], from: Int, record_type: [u8]) -> [Place] {
  decreases record.size - from

  place = field_from(record, from) else return []
  name = record[place.name_start..place.value_start - 1]
  value = record[place.value_start..place.end]
  type_now = if name == "type" and record_type.size == 0 { value } else { record_type }
  later = user_fields_from(record, place.end, type_now)
  if is_user_field(name, record_type) { [place] + later } else { later }
}

pub spec fn user_fields(record: [u8]) -> [Place] { user_fields_from(record, 0, []) }

// A word such as uid=7 is never passed over, unless it's inside a double-quoted value. This leaves
// out `id`, which depends on the record's type.
pub proof fn misses_no_user(record: [u8], start: Size, equals: Size) {
  require is_user_word(record, start, equals), not is_quoted(record, start)
  claim has_field(user_fields(record), start, equals)

  reaches_word(record, 0, [], start, equals)
}

spec fn is_user_word(record: [u8], start: Int, equals: Int) -> Bool {
  0 <= start < equals < record.size
    and (start == 0 or is_separator(record[start - 1]))
    and is_user_field(record[start..equals], [])
    and record[equals] == '='
}

// Whether `at` comes after an =" and before the quote that closes it.
spec fn is_quoted(record: [u8], at: Int) -> Bool {
  any open in 1..min(at, record.size) {
    record[open - 1] == '='
      and record[open] == '"'
      and record[open + 1..].find('"') is some(size)
      and at <= open + 1 + size
      and not starts_value(record, open + 1 + size)
  }
}

spec fn has_field(places: [Place], start: Int, equals: Int) -> Bool {
  any place in places {
    place.name_start == start and place.value_start == equals + 1
  }
}

// Nothing is taken for a user field but a whole word with a user's name, so ogid=7 and uuid=7
// aren't.
pub proof fn finds_only_users(record: [u8]) {
  claim every place in user_fields(record) { is_whole_user_word(record, place) }

  finds_only_users_from(record, 0, [])
}

spec fn is_whole_user_word(record: [u8], place: Place) -> Bool {
  0 <= place.name_start < place.value_start <= record.size
    and can_start_word(record, place.name_start)
    and is_user_field(record[place.name_start..place.value_start - 1], "ADD_USER")
    and record[place.value_start - 1] == '='
}

spec fn can_start_word(record: [u8], at: Int) -> Bool {
  at == 0 or (0 < at <= record.size and (is_separator(record[at - 1]) or record[at - 1] == '"'))
}
