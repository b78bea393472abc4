import sim
import ./ids { Range }
import ./library { Library }
import ./map_folder { disk_with_samples, people, web_users }

with Fs, Disk, FileInfo, FileControl = disk_with_samples()

fn load_samples() -> Viewers { Viewers.load("testdata/maps", []) }
fn load_container() -> Viewers { Viewers.load("testdata/container", []) }

test "each map file is a viewer" {
  viewers = load_samples()
  expect viewers.all.map(viewer => viewer.name) == ["db", "web"]
  expect viewers.translate(viewers.all[0], [1001], []).users.values() == [:overflow]
  expect viewers.translate(viewers.all[1], [1001], []).users.values() == [:mapped(5001, people)]
}

test "a wrong answer is refused, even one that fits the range that it names" {
  viewers = load_samples()
  made_up = Range { recorded: 1000, shown: 0, count: 10 }
  Library.translate.answer_next(:ok([each(View.overflow, :unset, :mapped(1, made_up))]))
  expect viewers.translate(viewers.all[1], [1001], []) fails LibraryFault {
    message: "it gave a wrong answer for ID 1001 in web",
  }
}

test "a group that the library looks up in the user map is refused" {
  viewers = load_container()
  for _ in IdKind.all { Library.translate.answer_next(:ok([:mapped(33, web_users)])) }
  expect viewers.translate(viewers.all[0], [100_033], [100_033]) fails LibraryFault {
    message: "it gave a wrong answer for group ID 100033 in web",
  }
}

test "a lookup that's stopped is tried three times in all" {
  viewers = load_samples()
  bad_answers = each(1, 2, 3)
  sim.allow_panics(bad_answers)
  for _ in 0..bad_answers { Library.translate.answer_next(:ok([:mapped(5002, people)])) }

  if bad_answers < 3 {
    expect viewers.translate(viewers.all[1], [1001], []).users.values() == [:mapped(5001, people)]
  } else {
    expect viewers.translate(viewers.all[1], [1001], []) fails LibraryFault {
      message: "it gave no usable answer for web in 3 attempts",
    }
  }
}

test "an answer that doesn't fit its type is asked for again" {
  viewers = load_samples()
  Library.translate.answer_next(:malformed)
  expect viewers.translate(viewers.all[1], [1001], []).users.values() == [:mapped(5001, people)]
}

// It takes ten years over each lookup, and then finds that nothing is covered.
type SlowLibrary {}

SlowLibrary is Library {
  forward read_maps, load

  fn translate(
    self,
    _all: Namespaces,
    _name: Str,
    _kind: IdKind,
    asked: [Id],
  ) -> Library.translate {
    if tasks.sleep(24h * 3650) is not :woke { return :canceled }
    :ok(asked.map(_ => View.overflow))
  }
}

test "the library is waited for, however long it takes" with Library = SlowLibrary {} {
  viewers = load_samples()
  expect viewers.translate(viewers.all[0], [7], []).users.values() == [:overflow]
}

// `translate` fails on any wrong answer, so this tries the real library against the proved check.
test "the library's answers are right on any map" (cuts: List<Id>, others: List<Id>) {
  // Every other gap between cuts is a range, and the shown IDs run the opposite way.
  edges = Set.of(cuts).keys().sorted()
  var ranges = List<Range>(), user_ids = copy others
  for at in 1..edges.size by 2 {
    (start, end) = (edges[at - 1], edges[at])
    ranges.push(Range { recorded: start, shown: ids.unset_id - end, count: end - start })
    user_ids.extend([start -% 1, start, end - 1, end])
  }

  lines = ranges.map(range => "{range.recorded} {range.shown} {range.count}")
  Fs.files["generated/any.map"] = lines.join("\n").into_bytes()
  Library.read_maps.answer_next([Namespace { name: "any", users: ranges }])
  viewers = Viewers.load("generated", [])
  expect viewers.translate(viewers.all[0], user_ids, []).users.size == Set.of(user_ids).size
}
