// User IDs and the maps that translate them.

pub type Id = u32

// The login ID of a process that nobody has logged in to.
pub const unset_id: Id = 4_294_967_295

// What a viewer sees in place of an ID that its map doesn't cover.
pub const overflow_id: Id = 65_534

// `count` IDs from `inside` on, which are shown as the IDs from `outside` on.
pub data Range { inside: Id, outside: Id, count: u32 }
  where count >= 1, Int(inside) + count <= unset_id, Int(outside) + count <= unset_id

pub fn Range.covers(self, id: Id) -> Bool { @inside <= id and id - @inside < @count }

// How one viewer sees an ID. A mapped ID comes with the range that it's from.
pub type View = unset | mapped(id: Id, range: Range) | overflow
