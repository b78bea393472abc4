// What a viewer should read, as SPEC.md and NOTES.md define it. Only claims use this.
import ./ids { Range }
import ./syntax { IdPlace }

// Each line is a record, and is rewritten by itself.
pub spec fn stream(text: [u8], ranges: [Range]) -> [u8] {
  decreases text.size

  end = text.find('\n') else return record(text, ranges)
  record(text[..end], ranges) + ['\n'] + stream(text[end + 1..], ranges)
}

pub spec fn record(text: [u8], ranges: [Range]) -> [u8] {
  record_from(text, 0, syntax.id_fields(text, false), ranges)
}

// The text from `from` on, with nothing changed but the values of the fields at `places`.
pub spec fn record_from(text: [u8], from: Int, places: [IdPlace], ranges: [Range]) -> [u8] {
  decreases places.size

  if not (0 <= from <= text.size) { return [] }
  IdPlace { place, .. } = places.first() else return text[from..]
  if not (from <= place.name_start < place.value_start <= place.end <= text.size) { return [] }
  name = text[place.name_start..place.value_start - 1]
  text[from..place.value_start]
    + value(name, text[place.value_start..place.end], ranges)
    + record_from(text, place.end, places[1..], ranges)
}

// What's shown in place of a user field's original value.
pub spec fn value(name: [u8], original: [u8], ranges: [Range]) -> [u8] {
  if names_nobody(original) { return original }
  overflow = "65534 orig_".bytes + name + "=".bytes + original
  id = ids.number_in(original) else return overflow
  if id == 4_294_967_295 { return original }
  range =
    ranges.first_where(each => each.inside <= id < each.inside + each.count) else return overflow
  signed_decimal(range.outside + (id - range.inside))
}

pub spec fn names_nobody(original: [u8]) -> Bool { original is "-1" | "unset" | "?" | "" }

pub spec fn is_whole_records(text: [u8]) -> Bool { text.size == 0 or text[text.size - 1] == '\n' }

// It makes no difference how the records are batched.
pub proof fn joins(first: [u8], second: [u8], ranges: [Range]) {
  decreases first.size
  require is_whole_records(first)
  claim stream(first + second, ranges) == stream(first, ranges) + stream(second, ranges)
  claim is_whole_records(stream(first, ranges))

  if first.find('\n') is some(end) { joins(first[end + 1..], second, ranges) }
}

// No record is split or merged with another, whatever its fields hold.
pub proof fn keeps_record_count(text: [u8], ranges: [Range]) {
  decreases text.size
  claim stream(text, ranges).count_of('\n') == text.count_of('\n')

  line = text[..text.find('\n') else text.size]
  adds_no_newline(line, 0, syntax.id_fields(line, false), ranges)
  if line.size < text.size { keeps_record_count(text[line.size + 1..], ranges) }
}

proof fn adds_no_newline(text: [u8], from: Int, places: [IdPlace], ranges: [Range]) {
  decreases places.size
  require not text.has('\n')
  claim not record_from(text, from, places, ranges).has('\n')

  if places.first() is some(first) { adds_no_newline(text, first.place.end, places[1..], ranges) }
}
