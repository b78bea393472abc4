// Stet's own reading of a map file, which the library's has to agree with.
import ./ids { IdMap, Range }

spec fn lines_in(contents: [u8]) -> List<List<u8>> {
  contents.split_where(byte => byte is '\n' | '\r')
}

// The words before any comment. 11 is a vertical tab, and 12 is a form feed.
spec fn words_on(line: [u8]) -> List<List<u8>> {
  line.cut('#').0.split_where(byte => byte is ' ' | '\t' | 11 | 12).filter(word => word.size > 0)
}

// A range is INSIDE OUTSIDE COUNT. It isn't empty, and stops short of the unset ID on both sides.
spec fn range_on(line: [u8]) -> Range? {
  words = words_on(line)
  if words.size != 3 { return none }
  inside = try ids.number_in(words[0])
  outside = try ids.number_in(words[1])
  count = try ids.number_in(words[2])
  if count == 0 or inside + count > 4_294_967_295 or outside + count > 4_294_967_295 { return none }
  Range { inside, outside, count }
}

pub spec fn listed_ranges(contents: [u8]) -> List<Range> {
  lines_in(contents).filter_map(line => range_on(line))
}

spec fn is_well_formed(contents: [u8]) -> Bool {
  every line in lines_in(contents) { words_on(line).size == 0 or range_on(line) is not none }
}

// Whether `contents` is a valid map file, and has just these ranges.
pub spec fn describes(contents: [u8], ranges: [Range]) -> Bool {
  is_valid(contents) and is_permutation(ranges, listed_ranges(contents))
}

pub spec fn is_valid(contents: [u8]) -> Bool {
  is_well_formed(contents) and ids.has_no_overlap(listed_ranges(contents))
}

pub fn parse(contents: [u8]) -> IdMap? {
  claim (result is not none) == is_valid(contents)
  claim if result is some(map) { describes(contents, map.ranges) }

  ranges = try parse_ranges(contents)
  IdMap.of(ranges.sorted_by(range => range.inside))
}

fn parse_ranges(contents: [u8]) -> List<Range>? {
  claim (result is not none) == is_well_formed(contents)
  claim if result is some(ranges) { ranges == listed_ranges(contents) }

  var ranges = List<Range>()
  for line in contents.split_where(byte => byte is '\n' | '\r') {
    if not split_words(line).is_empty() { ranges.push(try parse_range(line)) }
  }

  ranges
}

fn parse_range(line: [u8]) -> Range? {
  claim result == range_on(line)

  [first, second, third] = split_words(line) else return none
  inside = try ids.parse_number(first)
  outside = try ids.parse_number(second)
  count = try ids.parse_number(third)
  if count == 0 or count > ids.unset_id - max(inside, outside) { return none }
  Range { inside, outside, count }
}

fn split_words(line: [u8]) -> List<[u8]> {
  claim result == words_on(line)

  (before_comment, _) = line.cut('#')
  before_comment
    .split_where(byte => byte is ' ' | '\t' | 11 | 12)
    .filter(word => not word.is_empty())
}

// A folder has a file named NAMESPACE.map for each viewer. Dots alone aren't a name.
pub fn namespace_of(file_name: Str) -> Str? {
  claim if result is some(namespace) { file_name.bytes == namespace.bytes + ".map".bytes }
  claim (result is not none)
    == (file_name.ends_with(".map") and any i in 0..file_name.size - 4 { file_name[i] != '.' })

  namespace = try file_name.strip_suffix(".map")
  if namespace.bytes.all(byte => byte == '.') { none } else { namespace }
}
