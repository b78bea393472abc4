// What a viewer should read, as SPEC.md and NOTES.md define it. Only claims use this.
import ./ids { IdKind, IdMap, Range }
import ./kept_users { KeptId }
import ./syntax { IdPlace }
import ./viewer_maps { Maps }

// Each line is a record, and is rewritten by itself.
pub spec fn stream(text: [u8], maps: Maps) -> [u8] {
  decreases text.size

  end = text.find('\n') else return record(text, maps)
  record(text[..end], maps) + ['\n'] + stream(text[end + 1..], maps)
}

pub spec fn record(text: [u8], maps: Maps) -> [u8] {
  record_from(text, 0, syntax.id_fields(text, maps.groups is not none), maps)
}

// The text from `from` on, with nothing changed but the values of the fields at `places`.
pub spec fn record_from(text: [u8], from: Int, places: [IdPlace], maps: Maps) -> [u8] {
  decreases places.size

  if not (0 <= from <= text.size) { return [] }
  IdPlace { place, kind } = places.first() else return text[from..]
  if not (from <= place.name_start < place.value_start <= place.end <= text.size) { return [] }
  name = text[place.name_start..place.value_start - 1]
  text[from..place.value_start]
    + field_value(kind, name, text[place.value_start..place.end], maps)
    + record_from(text, place.end, places[1..], maps)
}

// A user field goes through the user map. A group field goes through the group map, or else stays.
pub spec fn field_value(kind: IdKind, name: [u8], original: [u8], maps: Maps) -> [u8] {
  match (kind, maps.groups) {
    (:user, _) => value(name, original, maps.users.ranges)
    (:group, some(groups)) => value(name, original, groups.ranges)
    (:group, none) => original
  }
}

// What's shown in place of a field's original value, by one map.
pub spec fn value(name: [u8], original: [u8], ranges: [Range]) -> [u8] {
  if names_nobody(original) { return original }
  overflow = "65534 orig_".bytes + name + "=".bytes + original
  id = ids.number_in(original) else return overflow
  if id == 4_294_967_295 { return original }
  range = ranges.first_where(each => each.recorded <= id < each.recorded + each.count)
    else return overflow
  signed_decimal(range.shown + (id - range.recorded))
}

pub spec fn names_nobody(original: [u8]) -> Bool { original is "-1" | "unset" | "n/a" | "?" | "" }

pub spec fn is_whole_records(text: [u8]) -> Bool { text.size == 0 or text[text.size - 1] == '\n' }

// It makes no difference how the records are batched.
pub proof fn joins(first: [u8], second: [u8], maps: Maps) {
  decreases first.size
  require is_whole_records(first)
  claim stream(first + second, maps) == stream(first, maps) + stream(second, maps)
  claim is_whole_records(stream(first, maps))

  if first.find('\n') is some(end) { joins(first[end + 1..], second, maps) }
}

// For a viewer with no group map, it makes no difference that group fields were looked for.
pub proof fn leaves_groups_alone(text: [u8], maps: Maps) {
  require maps.groups is none
  claim record_from(text, 0, syntax.id_fields(text, true), maps) == record(text, maps)

  leaves_groups_from(text, 0, 0, [], maps)
}

proof fn leaves_groups_from(text: [u8], from: Int, at: Int, record_type: [u8], maps: Maps) {
  decreases text.size - at
  require maps.groups is none, 0 <= from <= at <= text.size
  claim record_from(text, from, syntax.id_fields_from(text, at, record_type, true), maps)
    == record_from(text, from, syntax.id_fields_from(text, at, record_type, false), maps)

  if syntax.field_from(text, at) is some(place) {
    type_now = syntax.type_after(text, at, place, record_type)
    leaves_groups_from(text, from, place.end, type_now, maps)
    leaves_groups_from(text, place.end, place.end, type_now, maps)
  }
}

// A listed ID that the viewer's own map has on neither side is shown as itself. Every other value
// is shown just as it is by that map alone.
pub proof fn keeps_only_listed(own: IdMap, listed: [KeptId], map: IdMap, name: [u8], held: [u8]) {
  require kept_users.keeps(own.ranges, listed, map.ranges)
  claim value(name, held, map.ranges)
    == if ids.number_in(held) is some(id)
        and id != 4_294_967_295
        and listed.has(id)
        and kept_users.is_free(own.ranges, id) {
          signed_decimal(id)
        } else {
          value(name, held, own.ranges)
        }
}

// No record is split or merged with another, whatever its fields hold.
pub proof fn keeps_record_count(text: [u8], maps: Maps) {
  decreases text.size
  claim stream(text, maps).count_of('\n') == text.count_of('\n')

  line = text[..text.find('\n') else text.size]
  adds_no_newline(line, 0, syntax.id_fields(line, maps.groups is not none), maps)
  if line.size < text.size { keeps_record_count(text[line.size + 1..], maps) }
}

proof fn adds_no_newline(text: [u8], from: Int, places: [IdPlace], maps: Maps) {
  decreases places.size
  require not text.has('\n')
  claim not record_from(text, from, places, maps).has('\n')

  if places.first() is some(first) { adds_no_newline(text, first.place.end, places[1..], maps) }
}
