// User and group IDs, and the maps that translate them.

pub type Id = u32
pub type IdKind = user | group

// The login ID of a process that nobody has logged in to.
pub const unset_id: Id = 4_294_967_295

// What a viewer sees in place of an ID that its map doesn't cover.
pub const overflow_id: Id = 65_534

// The number that some text spells, if it has only decimal digits and fits in 32 bits.
pub spec fn number_in(text: [u8]) -> u32? {
  if text.size == 0 or not every byte in text { '0' <= byte <= '9' } { return none }
  number = value_of_digits(text, 10)
  if number <= 4_294_967_295 { u32(number) } else { none }
}

pub fn parse_number(text: [u8]) -> u32? {
  claim result == number_in(text)

  u32.of(try text.parse_digits(10))
}

// `count` IDs from `recorded` on, as a record has them, which a viewer sees as the IDs from `shown`
// on. In the kernel's maps, `recorded` is the host's ID and `shown` is the container's. A .map and
// SPEC.md call them the inside and the outside, in that order.
pub data Range { recorded: Id, shown: Id, count: u32 }
  where count >= 1, Int(recorded) + count <= unset_id, Int(shown) + count <= unset_id

pub fn Range.covers(self, id: Id) -> Bool { @recorded <= id and id - @recorded < @count }

pub fn Range.maps(self, id: Id, shown: Id) -> Bool {
  @covers(id) and shown == @shown + (id - @recorded)
}

// How one viewer sees an ID. A mapped ID comes with the range that it's from.
pub type View = unset | mapped(id: Id, range: Range) | overflow

// Whether `view` is what SPEC.md asks for.
pub spec fn is_right(ranges: [Range], id: Id, view: View) -> Bool {
  match view {
    :unset => id == 4_294_967_295
    :mapped(shown, range) => ranges.has(range)
      and range.recorded <= id < range.recorded + range.count
      and shown == range.shown + (id - range.recorded)
    :overflow => id != 4_294_967_295
      and every range in ranges { not (range.recorded <= id < range.recorded + range.count) }
  }
}

// Whether `views` has the right answer for each of `asked`.
pub spec fn are_right(ranges: [Range], asked: [Id], views: Map<Id, View>) -> Bool {
  every id in asked { views.get(id) is some(view) and is_right(ranges, id, view) }
}

spec fn are_apart(a: Int, a_count: Int, b: Int, b_count: Int) -> Bool {
  a + a_count <= b or b + b_count <= a
}

// Whether no two of the ranges share a recorded ID or a shown ID.
pub spec fn has_no_overlap(ranges: [Range]) -> Bool {
  every j in 0..ranges.size {
    every i in 0..j {
      are_apart(ranges[i].recorded, ranges[i].count, ranges[j].recorded, ranges[j].count)
        and are_apart(ranges[i].shown, ranges[i].count, ranges[j].shown, ranges[j].count)
    }
  }
}

pub spec fn is_in_order(ranges: [Range]) -> Bool {
  every j in 0..ranges.size {
    every i in 0..j { ranges[i].recorded <= ranges[j].recorded }
  }
}

// Stet's own copy of a map, which the library's answers are checked against.
pub type IdMap { pub readonly ranges: List<Range> }
  // The ranges are in order, and share no recorded ID.
  claim every j in 0..@ranges.size {
    every i in 0..j {
      @ranges[i].recorded + @ranges[i].count <= @ranges[j].recorded
    }
  }
  // They share no shown ID.
  claim every a in @ranges {
    every b in @ranges { a == b or are_apart(a.shown, a.count, b.shown, b.count) }
  }

// Returns none unless the ranges are in order of their recorded IDs, and don't overlap.
pub fn IdMap.of(ranges: [Range]) -> IdMap? {
  claim (result is not none) == (is_in_order(ranges) and has_no_overlap(ranges))
  claim if result is some(map) { map.ranges == ranges }

  by_shown = ranges.sorted_by(range => range.shown)
  if not ascends(ranges, range => range.recorded) { return none }
  if not ascends(by_shown, range => range.shown) { return none }
  IdMap { ranges }
}

// Whether each range ends before the next one starts, on the side that `start` reads.
fn ascends(ranges: [Range], start: fn(Range) -> Id) -> Bool {
  claim result == every j in 0..ranges.size {
    every i in 0..j { start(ranges[i]) + ranges[i].count <= start(ranges[j]) }
  }

  for at in 1..ranges.size {
    if Int(start(ranges[at - 1])) + ranges[at - 1].count > start(ranges[at]) { return false }
  }

  true
}

// Checks an answer from the library.
pub fn IdMap.confirms(self, id: Id, view: View) -> Bool {
  claim result == is_right(@ranges, id, view)

  covering = @range_covering(id)
  match view {
    :unset => id == unset_id
    :mapped(shown, range) => covering == range and range.maps(id, shown)
    :overflow => id != unset_id and covering is none
  }
}

pub fn IdMap.range_covering(self, id: Id) -> Range? {
  claim if result is some(range) { @ranges.has(range) and range.covers(id) }
  claim every range in @ranges {
    if range.covers(id) { result == range }
  }

  after = @ranges.partition_point(range => range.recorded <= id)
  nearest = try @ranges.get(after - 1)
  if nearest.covers(id) { nearest } else { none }
}

// An ID has just one right view, so a library that's been restarted can't pass off another.
pub proof fn has_one_view(map: IdMap, id: Id, first: View, second: View) {
  require is_right(map.ranges, id, first), is_right(map.ranges, id, second)
  claim first == second
}

// One user or group is never mistaken for another, whether it's kept or is in a file's range.
pub proof fn ids_stay_distinct(map: IdMap, a: Id, b: Id, shown: Id, of_a: Range, of_b: Range) {
  require is_right(map.ranges, a, :mapped(shown, of_a))
  require is_right(map.ranges, b, :mapped(shown, of_b))
  claim a == b
}

// A real user or group never looks unset, and the unset ID never looks like one.
pub proof fn unset_stays_distinct(map: IdMap, id: Id, view: View) {
  require is_right(map.ranges, id, view)
  claim (id == unset_id) == (view is :unset)
  claim if view is :mapped(shown, _) { shown != unset_id }
}
