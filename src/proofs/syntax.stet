// The inductions behind the two lemmas in syntax.stet.
part of syntax

proof fn reaches_word(
  record: [u8],
  from: Int,
  record_type: [u8],
  start: Int,
  equals: Int,
  kind: IdKind,
  with_groups: Bool,
) {
  decreases record.size - from
  require is_id_word(record, start, equals, kind), not is_quoted(record, start), 0 <= from <= start
  require kind is :user or with_groups
  claim has_field(id_fields_from(record, from, record_type, with_groups), start, equals, kind)

  stops_at_word(record, from, start, equals, kind)
  if field_from(record, from) is some(place) and place.end <= start {
    type_now = type_after(record, from, place, record_type)
    reaches_word(record, place.end, type_now, start, equals, kind, with_groups)
  }
}

// The next field is that word, or else ends before it.
proof fn stops_at_word(record: [u8], from: Int, start: Int, equals: Int, kind: IdKind) {
  decreases record.size - from
  require is_id_word(record, start, equals, kind), not is_quoted(record, start), 0 <= from <= start
  claim field_from(record, from) is some(place)
    and (place.end <= start or (place.name_start == start and place.value_start == equals + 1))

  if record[from..].find_where(byte => byte == '=' or is_separator(byte)) is some(size) {
    name_end = from + size
    if from < start and record[name_end] != '=' {
      stops_at_word(record, name_end + 1, start, equals, kind)
    }
  }
}

spec fn is_between_words(record: [u8], at: Int) -> Bool {
  can_start_word(record, at)
    or at == record.size
    or (0 <= at < record.size and is_separator(record[at]))
}

proof fn finds_only_ids_from(record: [u8], from: Int, record_type: [u8], with_groups: Bool) {
  decreases record.size - from
  require is_between_words(record, from)
  claim every each in id_fields_from(record, from, record_type, with_groups) {
    is_whole_id_word(record, each.place, each.kind) and (each.kind is :user or with_groups)
  }

  finds_whole_word(record, from)
  if field_from(record, from) is some(place) {
    type_now = type_after(record, from, place, record_type)
    finds_only_ids_from(record, place.end, type_now, with_groups)
  }
}

proof fn finds_whole_word(record: [u8], from: Int) {
  decreases record.size - from
  require is_between_words(record, from)
  claim if field_from(record, from) is some(place) {
    can_start_word(record, place.name_start)
      and record[place.value_start - 1] == '='
      and is_between_words(record, place.end)
  }

  if record[from..].find_where(byte => byte == '=' or is_separator(byte)) is some(size) {
    if record[from + size] != '=' { finds_whole_word(record, from + size + 1) }
  }
}
