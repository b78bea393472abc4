// A model of one fixed map, which the real library reads, with IDs of every size.
//
// small_ids_model.tests has far more kinds of map and record, but nearly all of its IDs are below
// 12. Of the two, only this one would catch a slip with an ID that's large or next to the unset
// one, or that ends its line.
import server/scenarios { CommandResult, read_file, run_command }
import ../main { command, cut_off, failure, with_tool }

table Label | text: Str  | is_user: Bool {
  uid       | "uid"      | true
  old_auid  | "old-auid" | true
  gid       | "gid"      | false
  uuid      | "uuid"     | false
}

// What comes straight after an ID.
table Trailer | text: Str {
  space       | " "
  newline     | "\n"
  crlf        | "\r\n"
  message     | " msg='"
  quoted      | " comm=\"a uid=1\" "
  end_quote   | "' "
}

// Any 32-bit ID, though most are near an edge of a range.
type AnyId = low(u8) | near_1000(i8) | near_unset(Bool) | anywhere(u32)

fn AnyId.value(self) -> Int {
  match self {
    :low(n) => n
    :near_1000(n) => 1000 + Int(n)
    :near_unset(is_below) => if is_below { 4_294_967_294 } else { 4_294_967_295 }
    :anywhere(n) => n
  }
}

// SPEC.md's rules, for testdata/maps/web.map.
fn model_of_web(name: Str, id: Int) -> Text {
  if id == 4_294_967_295 { return "{name}={id}" }
  if id < 1000 { return "{name}={100_000 + id}" }
  if id < 1010 { return "{name}={5000 + id - 1000}" }
  "{name}=65534 orig_{name}={id}"
}

test "IDs of any size match a model" (words: List<(Label, AnyId, Trailer)>) with scenarios {
  var input = "", expected = ""
  for (label, id, trailer) in words {
    field = "{label.text}={id.value()}"
    input += field + trailer.text
    expected += if label.is_user { model_of_web(label.text, id.value()) } else { field }
    expected += trailer.text
  }

  with_tool(() => {
    is_whole = input.is_empty() or input.ends_with("\n")
    expect run_command(command, input: input)
      == if is_whole { CommandResult {} } else { failure(1, cut_off) }
    expect read_file("out/web.log") == expected
  })
}
