// Where a record's user and group fields are, as NOTES.md defines them. Only claims use this, and
// it shares nothing with the code in fields.stet.
part proofs/syntax

import ./ids { IdKind }

// The name is `name_start..value_start - 1`, and the value is `value_start..end`.
pub spec data Place { name_start: Int, value_start: Int, end: Int }
pub spec data IdPlace { place: Place, kind: IdKind }

pub spec fn is_separator(byte: u8) -> Bool {
  byte is ' ' | '\t' | '\r' | '\n' | '\'' | '(' | ')' | ',' | 0x1d
}

// A value runs to its closing double quote if it has one, and otherwise to the next separator.
pub spec fn value_size(rest: [u8]) -> Int {
  claim 0 <= result <= rest.size

  if rest.size > 0 and rest[0] == '"' and rest[1..].find('"') is some(size) {
    if not starts_value(rest, size + 1) { return size + 2 }
  }

  rest.find_where(byte => is_separator(byte)) else rest.size
}

// Whether a quote opens a value, as in exe="/bin/ls" or comm="(sd-pam)". The second one in a0="x="
// doesn't, since its word ends there.
spec fn starts_value(record: [u8], quote: Int) -> Bool {
  0 < quote < record.size - 1
    and record[quote - 1] == '='
    and (record[quote + 1] == '(' or not is_separator(record[quote + 1]))
}

// The first NAME=VALUE word that starts at `from` or later.
pub spec fn field_from(record: [u8], from: Int) -> Place? {
  decreases record.size - from
  claim if result is some(place) {
    0 <= from <= place.name_start < place.value_start <= place.end <= record.size
  }

  if not (0 <= from <= record.size) { return none }
  name_end = from + try record[from..].find_where(byte => byte == '=' or is_separator(byte))
  if record[name_end] != '=' { return field_from(record, name_end + 1) }
  value_start = name_end + 1
  Place { name_start: from, value_start, end: value_start + value_size(record[value_start..]) }
}

// The first field may have something joined to the front of `type`, such as grep's "audit.log:".
pub spec fn gives_type(name: [u8], is_first: Bool) -> Bool {
  name == "type"
    or (is_first
      and name.size > 4
      and name[name.size - 4..] == "type"
      and name[name.size - 5] is not 'a'..='z' | 'A'..='Z' | '0'..='9' | '_')
}

// A type's number is written as 1112 or as UNKNOWN[1112].
pub spec fn type_number(record_type: [u8]) -> u32? {
  size = record_type.size
  if size > 8 and record_type[..8] == "UNKNOWN[" and record_type[size - 1] == ']' {
    return ids.number_in(record_type[8..size - 1])
  }

  ids.number_in(record_type)
}

pub spec fn is_user_field(name: [u8], record_type: [u8]) -> Bool {
  is_about_an_account = record_type.starts_with("USER_")
    or record_type is "ADD_USER" | "DEL_USER" | "CHUSER_ID" | "ACCT_LOCK" | "ACCT_UNLOCK"
    or record_type is "CHGRP_ID" | "GRP_AUTH" | "ROLE_ASSIGN" | "ROLE_REMOVE" | "ROLE_MODIFY"
    or (type_number(record_type) is some(number) and is_account_type(number))

  name is "uid" | "auid" | "euid" | "suid" | "fsuid" | "old-auid" | "new-auid" | "sauid"
    or name is "ouid" | "oauid" | "iuid" | "inode_uid" | "obj_uid"
    or (name == "id" and is_about_an_account)
}

// The numbers of those same types, as testdata/record_types.txt gives them.
spec fn is_account_type(number: u32) -> Bool {
  match number {
    1100..=1102 | 1105..=1109 | 1112 | 1113 => true  // USER_*
    1114 | 1115 | 1119 => true  // ADD_USER, DEL_USER and CHGRP_ID
    1122..=1124 => true  // USER_*
    1125 | 1126 | 1135 | 1136 => true  // CHUSER_ID, GRP_AUTH, ACCT_LOCK and ACCT_UNLOCK
    1137 | 2300 => true  // USER_*
    2301 | 2302 => true  // ROLE_ASSIGN and ROLE_REMOVE
    2305 | 2306 | 2310 => true  // USER_*
    2311 => true  // ROLE_MODIFY
    2312 | 2313 => true  // USER_*
    else => false
  }
}

pub spec fn is_group_field(name: [u8], record_type: [u8]) -> Bool {
  is_about_a_group = record_type is "ADD_GROUP" | "DEL_GROUP" | "GRP_MGMT"
    or type_number(record_type) is some(1116 | 1117 | 1132)

  name is "gid" | "egid" | "sgid" | "fsgid" | "ogid" | "igid" | "inode_gid" | "obj_gid"
    or name is "new_gid" | "new-gid"
    or (name == "id" and is_about_a_group)
}

// No field is both a user's and a group's, so it can't go through the wrong map.
pub proof fn has_one_kind(name: [u8], record_type: [u8]) {
  claim not (is_user_field(name, record_type) and is_group_field(name, record_type))
}

// The record's type once the field at `place` has been read, which is the first one from `from` on.
// `record_type` is the first type that the record has given so far, or else is empty.
pub spec fn type_after(record: [u8], from: Int, place: Place, record_type: [u8]) -> [u8] {
  require 0 <= place.name_start < place.value_start <= place.end <= record.size

  name = record[place.name_start..place.value_start - 1]
  if record_type.size > 0 or not gives_type(name, is_first: from == 0) { return record_type }
  record[place.value_start..place.end]
}

pub spec fn id_fields_from(
  record: [u8],
  from: Int,
  record_type: [u8],
  with_groups: Bool,
) -> [IdPlace] {
  decreases record.size - from
  claim if result.first() is some(IdPlace { place: first, .. }) {
    from <= first.name_start < first.value_start <= first.end <= record.size
  }

  place = field_from(record, from) else return []
  name = record[place.name_start..place.value_start - 1]
  later =
    id_fields_from(record, place.end, type_after(record, from, place, record_type), with_groups)
  if is_user_field(name, record_type) { return [IdPlace { place, kind: :user }] + later }
  if with_groups and is_group_field(name, record_type) {
    return [IdPlace { place, kind: :group }] + later
  }

  later
}

// A record's user fields, and its group fields too if they're wanted.
pub spec fn id_fields(record: [u8], with_groups: Bool) -> [IdPlace] {
  id_fields_from(record, 0, [], with_groups)
}

// A word such as uid=7 or gid=7 is never passed over, or taken for the other kind, unless it's
// inside a double-quoted value. This leaves out `id`, which depends on the record's type.
pub proof fn misses_no_id(
  record: [u8],
  start: Size,
  equals: Size,
  kind: IdKind,
  with_groups: Bool,
) {
  require is_id_word(record, start, equals, kind), not is_quoted(record, start)
  require kind is :user or with_groups
  claim has_field(id_fields(record, with_groups), start, equals, kind)

  reaches_word(record, 0, [], start, equals, kind, with_groups)
}

spec fn is_id_word(record: [u8], start: Int, equals: Int, kind: IdKind) -> Bool {
  0 <= start < equals < record.size
    and (start == 0 or is_separator(record[start - 1]))
    and match kind {
      :user => is_user_field(record[start..equals], [])
      :group => is_group_field(record[start..equals], [])
    }
    and record[equals] == '='
}

// Whether `at` comes after an =" and before the quote that closes it.
spec fn is_quoted(record: [u8], at: Int) -> Bool {
  any open in 1..min(at, record.size) {
    record[open - 1] == '='
      and record[open] == '"'
      and record[open + 1..].find('"') is some(size)
      and at <= open + 1 + size
      and not starts_value(record, open + 1 + size)
  }
}

spec fn has_field(places: [IdPlace], start: Int, equals: Int, kind: IdKind) -> Bool {
  any each in places {
    each.place.name_start == start and each.place.value_start == equals + 1 and each.kind == kind
  }
}

// Nothing is taken for a user field but a whole word with a user's name, so ogid=7 and uuid=7
// aren't. The same goes for groups, and there are none unless they're wanted.
pub proof fn finds_only_ids(record: [u8], with_groups: Bool) {
  claim every each in id_fields(record, with_groups) {
    is_whole_id_word(record, each.place, each.kind) and (each.kind is :user or with_groups)
  }

  finds_only_ids_from(record, 0, [], with_groups)
}

spec fn is_whole_id_word(record: [u8], place: Place, kind: IdKind) -> Bool {
  0 <= place.name_start < place.value_start <= record.size
    and can_start_word(record, place.name_start)
    and can_name(kind, record[place.name_start..place.value_start - 1])
    and record[place.value_start - 1] == '='
}

// Whether a field of this name holds this kind of ID in some type of record. Only `id` depends on
// the type, so it's enough to try one type in which `id` is a user's, or one in which it's a
// group's.
spec fn can_name(kind: IdKind, name: [u8]) -> Bool {
  match kind {
    :user => is_user_field(name, record_type: "ADD_USER")
    :group => is_group_field(name, record_type: "ADD_GROUP")
  }
}

spec fn can_start_word(record: [u8], at: Int) -> Bool {
  at == 0 or (0 < at <= record.size and (is_separator(record[at - 1]) or record[at - 1] == '"'))
}
