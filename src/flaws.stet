// What was wrong with an input that has still been written in full.

pub data Flaws {
  garbled_count: Int,  // how many fields held something other than an ID
  with_groups: Bool,   // whether group fields were counted too
  is_cut_off: Bool,    // whether the last line had no newline
}

// Returns a message for each kind of flaw that the input had.
pub fn Flaws.warnings(self) -> List<Text> {
  claim result.is_empty() == not (@garbled_count > 0 or @is_cut_off)

  var warnings = List<Text>()
  if @garbled_count > 0 {
    whose = if @with_groups { "user or group" } else { "user" }
    fields = @garbled_count.with_noun("{whose} field", "{whose} fields")
    warnings.push("{fields} held something other than an ID, and became the overflow ID")
  }

  if @is_cut_off {
    warnings.push("the input doesn't end with a newline, so its last record may be cut off")
  }

  warnings
}
