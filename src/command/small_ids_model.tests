// A model of whole runs. The viewers, their maps, the kept users and the records are all generated,
// and so is the size of the pieces that the input arrives in. The IDs are few, so that they meet.
// any_id_model.tests tries the large ones.
import server/scenarios { read_file, start_command }
import ../ids { Range }
import ../library { Library, Namespace }
import ../main { cut_off, with_tool }

type SmallId = u32 where it < 12
type Count = u32 where 1 <= it <= 4
type Proposals = List<(SmallId, SmallId, Count)> where it.size <= 6
data ViewerPlan { users: Proposals, has_uid_map: Bool, groups: Proposals? }
type Plans = List<ViewerPlan> where 1 <= it.size <= 3

// What one viewer sees each user as, and each group if it has a group map.
data Sight { users: Map<Int, Int>, groups: Map<Int, Int>? }

// What each use of --keep-users is given.
type KeptList = List<SmallId> where 1 <= it.size <= 4
type KeptLists = List<KeptList> where it.size <= 2

// A listed user who'd overflow keeps its number, unless another user is shown as that.
fn ViewerPlan.sight(self, listed: [SmallId]) -> Sight {
  var users = model_of_map(@users).1
  for id in listed {
    if not users.has(id) and not users.values().has(id) { users[id] = id }
  }

  Sight { users, groups: @groups.map(each => model_of_map(each).1) }
}

// Keeps each range that doesn't clash with an earlier one, and lists what every ID is shown as.
fn model_of_map(proposals: Proposals) -> (List<Range>, Map<Int, Int>) {
  var ranges = List<Range>(), seen_as = Map<Int, Int>()
  for (recorded, shown, count) in proposals {
    pairs = List.filled_by(count, offset => (recorded + offset, shown + offset))
    if pairs.any(((from, to)) => seen_as.has(from) or seen_as.values().has(to)) { continue }
    for (from, to) in pairs { seen_as[from] = to }
    ranges.push(Range { recorded, shown, count })
  }

  (ranges, seen_as)
}

type Owner = user | group | neither

table RecordStart | text: Str                     | id_owner: Owner {
  untyped         | ""                            | :neither
  syscall         | "type=SYSCALL "               | :neither
  group           | "type=ADD_GROUP type=USER_X " | :group
  numbered        | "type=1117 "                  | :group
  newgrp          | "type=CHGRP_ID "              | :user
  role            | "type=2302 "                  | :user
  grepped         | "audit.log.1:type=USER_CMD "  | :user
  padded          | "\u{0}\u{0}type=GRP_MGMT "    | :group
  unknown         | "12-type=UNKNOWN[1126] "      | :user
  path            | "nametype=USER_CMD "          | :neither
  late            | "pid=1 a:type=USER_CMD "      | :neither
  login           | "node=a type=USER_LOGIN "     | :user
  account         | "type=DEL_USER "              | :user
}

table FieldName | text: Str  | owner: Owner {
  auid          | "auid"     | :user
  obj_uid       | "obj_uid"  | :user
  gid           | "gid"      | :group
  new_gid       | "new_gid"  | :group
  new_auid      | "new-auid" | :user
  dashed_gid    | "new-gid"  | :group
  id            | "id"       | :neither
  orig_uid      | "orig_uid" | :neither
  orig_gid      | "orig_gid" | :neither
  looked_up     | "UID"      | :neither
}

table OddValue | text: Str    | is_garbled: Bool {
  unset        | "4294967295" | false
  minus_1      | "-1"         | false
  word         | "unset"      | false
  systemd      | "n/a"        | false
  unknown      | "?"          | false
  empty        | ""           | false
  root         | "root"       | true
  capital      | "N/A"        | true
  wraps        | "4294967297" | true
  signed       | "+1"         | true
  nested       | "uid=1"      | true
}

table Gap | text: Str {
  space   | " "
  tab     | "\t"
  comma   | ", "
  bracket | ")("
  message | " msg='"
  names   | "\u{1d}"
}

type Value = plain(SmallId) | padded(SmallId) | odd(OddValue)
data Word { name: FieldName, value: Value, gap: Gap }
type Words = List<Word> where it.size <= 4

table RecordEnd | text: Str {
  nothing       | ""
  path          | "exe=\"/bin/ls\""
  brackets      | "comm=\"(sd-pam)\""
  empty         | "key=\"\"'"
  equals        | "a0=\"x=\""
}

// A record has some fields, some that are inside quotes, and some after a quote that's left open.
data Record {
  start: RecordStart,
  first: Words,
  quoted: Words,
  after_open_quote: Words?,
  end: RecordEnd,
  has_cr: Bool,
}

type Records = List<Record> where it.size <= 6

fn Value.text(self) -> Text {
  match self {
    :plain(id) => "{id}"
    :padded(id) => "000000000000000000000{id}"
    :odd(odd) => odd.text
  }
}

fn Record.owner(self, word: Word) -> Owner {
  if word.name is :id { @start.id_owner } else { word.name.owner }
}

fn Record.garbled_count(self, owner: Owner) -> Int {
  (@first + (@after_open_quote else [])).count(word => {
    @owner(word) == owner and word.value is :odd(odd) and odd.is_garbled
  })
}

// The record as a viewer should see it, or as it's input if `shown` is none.
fn Record.text(self, shown: Sight?) -> Text {
  var line = "{@start.text}{@words(@first, shown)} comm=\"{@words(@quoted, none)}\" "
  if @after_open_quote is some(words) { line += "cmd=\"open {@words(words, shown)}" }
  line + @end.text + if @has_cr { "\r" } else { "" }
}

fn Record.words(self, words: Words, shown: Sight?) -> Text {
  var text = ""
  for word in words {
    value = match (@owner(word), shown) {
      (:user, some(sight)) => word.seen_by(sight.users)
      (:group, some(Sight { groups: some(groups), .. })) => word.seen_by(groups)
      else => word.value.text()
    }

    text += "{word.name.text}={value}{word.gap.text}"
  }

  text
}

fn Word.seen_by(self, shown: Map<Int, Int>) -> Text {
  overflow = "65534 orig_{@name.text}={@value.text()}"
  match @value {
    :plain(id) | :padded(id) => shown.get(id).map(to => "{to}") else overflow
    :odd(odd) => if odd.is_garbled { overflow } else { odd.text }
  }
}

// The library can't see the simulated disk, so it's told the ranges. test/maps.py has it read them.
fn install_maps(plans: Plans) {
  var loaded = List<Namespace>()
  for at, plan in plans {
    users = install_map("v{at}", if plan.has_uid_map { "uid_map" } else { "map" }, plan.users)
    groups = plan.groups.map(proposals => install_map("v{at}", "gid_map", proposals))
    loaded.push(Namespace { name: "v{at}", users, groups })
  }

  Library.read_maps.answer_next(loaded)
}

// Returns the ranges in order.
fn install_map(name: Str, extension: Str, proposals: Proposals) -> List<Range> {
  (ranges, _) = model_of_map(proposals)
  lines = ranges.map(range => match extension {
    "map" => "{range.recorded} {range.shown} {range.count}\n"
    else => "{range.shown} {range.recorded} {range.count}\n"
  })

  scenarios.write_file("maps/{name}.{extension}", lines.join(""))
  ranges.sorted_by(range => range.recorded)
}

type PieceSize = Int where 1 <= it <= 300

test "every viewer's stream matches a model, however the input arrives" (
  plans: Plans,
  kept_lists: KeptLists,
  records: Records,
  ends_in_newline: Bool,
  piece_size: PieceSize,
) with scenarios {
  ending = if ends_in_newline { "\n" } else { "" }
  input = records.map(record => record.text(none)).join("\n") + ending
  var garbled_count = records.sum(record => record.garbled_count(:user))
  if plans.any(plan => plan.groups is not none) {
    garbled_count += records.sum(record => record.garbled_count(:group))
  }

  with_tool(() => {
    install_maps(plans)
    options = kept_lists.map(list => " --keep-users {list.map(id => "{id}").join(",")}").join("")
    process = start_command("--maps maps --out out{options}")
    for piece in input.bytes.chunks(piece_size) {
      process.type_text(piece.utf8_lossy())
      scenarios.wait(10ms)
    }

    process.close_input()
    is_cut_off = not ends_in_newline and not records.is_empty()
    expect process.wait_for_exit(1m) == if garbled_count == 0 and not is_cut_off { 0 } else { 1 }
    expect process.stderr().contains(cut_off) == is_cut_off
    expect garbled_count == 0 or process.stderr().starts_with("audit-rewrite: {garbled_count} user")
    for at, plan in plans {
      shown = plan.sight(kept_lists.flatten())
      expected = records.map(record => record.text(shown)).join("\n") + ending
      expect read_file("out/v{at}.log") == expected
    }
  })
}
