// Stet's own reading of a map file, which the library's has to agree with.
import ./ids { IdMap, Range }

pub table Format | suffix: Str {
  map            | ".map"
  uid_map        | ".uid_map"
  gid_map        | ".gid_map"
}

spec fn lines_in(contents: [u8]) -> List<List<u8>> {
  contents.split_where(byte => byte is '\n' | '\r')
}

// The words before any comment. 11 is a vertical tab, and 12 is a form feed.
spec fn words_on(line: [u8]) -> List<List<u8>> {
  line.cut('#').0.split_where(byte => byte is ' ' | '\t' | 11 | 12).filter(word => word.size > 0)
}

// A range is INSIDE OUTSIDE COUNT in a .map. The kernel writes CONTAINER HOST COUNT, where the
// host's IDs are the ones to look up. It isn't empty, and stops short of the unset ID on both
// sides.
spec fn range_on(line: [u8], format: Format) -> Range? {
  words = words_on(line)
  if words.size != 3 { return none }
  recorded = try ids.number_in(words[if format is :map { 0 } else { 1 }])
  shown = try ids.number_in(words[if format is :map { 1 } else { 0 }])
  count = try ids.number_in(words[2])
  if count == 0 or recorded + count > 4_294_967_295 or shown + count > 4_294_967_295 { return none }
  Range { recorded, shown, count }
}

pub spec fn listed_ranges(contents: [u8], format: Format) -> List<Range> {
  lines_in(contents).filter_map(line => range_on(line, format))
}

spec fn is_well_formed(contents: [u8], format: Format) -> Bool {
  every line in lines_in(contents) {
    words_on(line).size == 0 or range_on(line, format) is not none
  }
}

// Whether `contents` is a valid map file, and has just these ranges.
pub spec fn describes(contents: [u8], format: Format, ranges: [Range]) -> Bool {
  is_valid(contents, format) and is_permutation(ranges, listed_ranges(contents, format))
}

pub spec fn is_valid(contents: [u8], format: Format) -> Bool {
  is_well_formed(contents, format) and ids.has_no_overlap(listed_ranges(contents, format))
}

pub fn parse(contents: [u8], format: Format) -> IdMap? {
  claim (result is not none) == is_valid(contents, format)
  claim if result is some(map) { describes(contents, format, map.ranges) }

  ranges = try parse_ranges(contents, format)
  IdMap.of(ranges.sorted_by(range => range.recorded))
}

fn parse_ranges(contents: [u8], format: Format) -> List<Range>? {
  claim (result is not none) == is_well_formed(contents, format)
  claim if result is some(ranges) { ranges == listed_ranges(contents, format) }

  var ranges = List<Range>()
  for line in contents.split_where(byte => byte is '\n' | '\r') {
    if not split_words(line).is_empty() { ranges.push(try parse_range(line, format)) }
  }

  ranges
}

fn parse_range(line: [u8], format: Format) -> Range? {
  claim result == range_on(line, format)

  [first, second, third] = split_words(line) else return none
  (recorded_word, shown_word) = match format {
    :map => (first, second)
    :uid_map | :gid_map => (second, first)
  }

  recorded = try ids.parse_number(recorded_word)
  shown = try ids.parse_number(shown_word)
  count = try ids.parse_number(third)
  if count == 0 or count > ids.unset_id - max(recorded, shown) { return none }
  Range { recorded, shown, count }
}

fn split_words(line: [u8]) -> List<[u8]> {
  claim result == words_on(line)

  (before_comment, _) = line.cut('#')
  before_comment
    .split_where(byte => byte is ' ' | '\t' | 11 | 12)
    .filter(word => not word.is_empty())
}

// A map file's name, in its two parts.
pub data MapName { namespace: Text, format: Format }

pub fn MapName.of(file_name: Str) -> MapName? {
  claim if result is some(name) {
    file_name.bytes == name.namespace.bytes + name.format.suffix.bytes
  }

  claim (result is not none)
    == (is_named(file_name, ".map")
      or is_named(file_name, ".uid_map")
      or is_named(file_name, ".gid_map"))

  format = try Format.all.first_where(each => file_name.ends_with(each.suffix))
  namespace = try file_name.strip_suffix(format.suffix)
  if namespace.bytes.all(byte => byte == '.') { none } else { MapName { namespace, format } }
}

// Whether the name is a namespace and then `suffix`. Dots alone aren't a namespace.
spec fn is_named(file_name: Str, suffix: Str) -> Bool {
  file_name.ends_with(suffix) and any i in 0..file_name.size - suffix.size { file_name[i] != '.' }
}

// The group map that may be beside this one.
pub fn MapName.group_map(self) -> MapName { MapName { ..self, format: :gid_map } }

// Whether each namespace among a folder's maps has a .map or a .uid_map, and not both.
pub spec fn are_complete(names: [MapName]) -> Bool {
  every name in names {
    names.has(MapName { namespace: name.namespace, format: :map })
      != names.has(MapName { namespace: name.namespace, format: :uid_map })
  }
}

pub fn have_one_user_map(names: [MapName]) -> Bool {
  claim result == are_complete(names)

  listed = Set.of(names)
  names.all(name => match name.format {
    :map => not listed.has(MapName { ..name, format: :uid_map })
    :uid_map => true
    :gid_map => listed.has(MapName { ..name, format: :map })
      or listed.has(MapName { ..name, format: :uid_map })
  })
}
