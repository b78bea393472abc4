import sim
import system { FakeDisk }
import tasks
import ./ids { Range }

const people = Range { recorded: 1000, shown: 5000, count: 10 }

const samples = embed "../testdata/"

// The library reads the real testdata/, and Stet reads this copy of it.
fn disk_with_samples() -> FakeDisk {
  var disk = FakeDisk.new()
  for (name, contents) in samples { disk.files["testdata/{name}"] = copy contents }
  disk
}

with Fs, Disk, FileInfo, FileControl = disk_with_samples()

fn load_samples() -> Viewers { Viewers.load("testdata/maps") }

const db_map = Namespace { name: "db", users: [Range { recorded: 1000, shown: 0, count: 1 }] }
const system_users = Range { recorded: 0, shown: 100_000, count: 1000 }

// Has the library say this for web.map, however often it's asked.
fn always_read_web_as(ranges: [Range]) {
  for _ in 0..max_attempts {
    Library.read_maps.answer_next([db_map, Namespace { name: "web", users: ranges }])
  }
}

test "each map file is a viewer" {
  viewers = load_samples()
  expect viewers.all.map(viewer => viewer.name) == ["db", "web"]
  expect viewers.translate(viewers.all[0], [1001], []).users.values() == [:overflow]
  expect viewers.translate(viewers.all[1], [1001], []).users.values() == [:mapped(5001, people)]
}

test "a folder with no maps is refused" { expect Viewers.load("testdata") fails BadMap { .. } }

test "overlapping ranges are refused even if the library lets them through" {
  Fs.files["testdata/maps/web.map"] = copy "1000 5000 10\n1000 5000 10\n".bytes
  always_read_web_as([people, people])
  expect load_samples() fails LibraryFault { message: "it accepted an invalid map for web" }
}

test "a library that drops, adds, repeats or changes a range is caught" {
  swapped = Range { recorded: 5000, shown: 1000, count: 10 }
  choices: List<List<Range>> = [
    [],
    [system_users],
    [system_users, people, swapped],
    [system_users, people, people],
    [system_users, swapped],
    [system_users, Range { ..people, count: 9 }],
  ]
  always_read_web_as(choices[each(0..choices.size)])
  expect load_samples() fails LibraryFault { message: "it misread the map for web" }
}

test "a library that drops or adds a viewer is caught" {
  count = each(0, 1, 3)
  for _ in 0..max_attempts { Library.read_maps.answer_next(List.filled(count, db_map)) }
  expect load_samples() fails LibraryFault {
    message: "it didn't load the map files that the folder has",
  }
}

test "two user maps are refused even if the library lets them through" {
  Fs.files["testdata/maps/web.uid_map"] = []
  always_read_web_as([system_users, people])
  expect load_samples() fails LibraryFault {
    message: "it accepted a namespace without just one user map",
  }
}

// The two maps in testdata/container.
const web_users = Range { recorded: 100_000, shown: 0, count: 65_536 }
const web_groups = Range { recorded: 200_000, shown: 0, count: 65_536 }

fn load_container() -> Viewers { Viewers.load("testdata/container") }

fn always_read_groups_as(take groups: List<Range>?) {
  for _ in 0..max_attempts {
    Library.read_maps.answer_next([Namespace { name: "web", users: [web_users], groups }])
  }
}

test "a user map and a group map make one viewer" {
  viewers = load_container()
  [viewer] = viewers.all else panic("there's one viewer")
  expect viewer.maps.users.ranges == [web_users] and viewer.maps.groups?.ranges == [web_groups]
}

test "a library that misreads a group map is caught" {
  unswapped = Range { recorded: 0, shown: 200_000, count: 65_536 }
  always_read_groups_as([each(web_users, unswapped)])
  expect load_container() fails LibraryFault { message: "it misread the group map for web" }
}

test "a library that drops or adds a group map is caught" {
  if each(true, false) {
    always_read_groups_as(none)
  } else {
    _ = Fs.files.swap_remove("testdata/container/web.gid_map")
  }

  expect load_container() fails LibraryFault {
    message: "it didn't load the map files that the folder has",
  }
}

test "overlapping groups are refused even if the library lets them through" {
  Fs.files["testdata/container/web.gid_map"] = copy "0 200000 65536\n0 200000 65536\n".bytes
  always_read_groups_as([web_groups, web_groups])
  expect load_container() fails LibraryFault { message: "it accepted an invalid group map for web" }
}

test "a group map with no user map is refused even if the library lets it through" {
  Fs.files["testdata/container/db.gid_map"] = []
  expect load_container() fails LibraryFault {
    message: "it accepted a namespace without just one user map",
  }
}

test "a map that's replaced between the two readings is read again" {
  Library.read_maps.answer_next([db_map, Namespace { name: "web", users: [people] }])
  expect load_samples().all[1].maps.users.ranges == [system_users, people]
}

test "a wrong answer is refused, even one that fits the range that it names" {
  viewers = load_samples()
  made_up = Range { recorded: 1000, shown: 0, count: 10 }
  Library.translate.answer_next(:ok([each(View.overflow, :unset, :mapped(1, made_up))]))
  expect viewers.translate(viewers.all[1], [1001], []) fails LibraryFault {
    message: "it gave a wrong answer for ID 1001 in web",
  }
}

test "a group that the library looks up in the user map is refused" {
  viewers = load_container()
  for _ in IdKind.all { Library.translate.answer_next(:ok([:mapped(33, web_users)])) }
  expect viewers.translate(viewers.all[0], [100_033], [100_033]) fails LibraryFault {
    message: "it gave a wrong answer for group ID 100033 in web",
  }
}

test "a lookup that's stopped is tried three times in all" {
  viewers = load_samples()
  bad_answers = each(1, 2, 3)
  sim.allow_panics(bad_answers)
  for _ in 0..bad_answers { Library.translate.answer_next(:ok([:mapped(5002, people)])) }

  if bad_answers < 3 {
    expect viewers.translate(viewers.all[1], [1001], []).users.values() == [:mapped(5001, people)]
  } else {
    expect viewers.translate(viewers.all[1], [1001], []) fails LibraryFault {
      message: "it gave no usable answer for web in 3 attempts",
    }
  }
}

test "an answer that doesn't fit its type is asked for again" {
  viewers = load_samples()
  Library.translate.answer_next(:malformed)
  expect viewers.translate(viewers.all[1], [1001], []).users.values() == [:mapped(5001, people)]
}

// It takes ten years over each lookup, and then finds that nothing is covered.
type SlowLibrary {}

SlowLibrary is Library {
  forward read_maps, load

  fn translate(
    self,
    _all: Namespaces,
    _name: Str,
    _kind: IdKind,
    asked: [Id],
  ) -> Library.translate {
    if tasks.sleep(24h * 3650) is not :woke { return :canceled }
    :ok(asked.map(_ => View.overflow))
  }
}

test "the library is waited for, however long it takes" with Library = SlowLibrary {} {
  viewers = load_samples()
  expect viewers.translate(viewers.all[0], [7], []).users.values() == [:overflow]
}

// `translate` fails on any wrong answer, so this tries the real library against the proved check.
test "the library's answers are right on any map" (cuts: List<Id>, others: List<Id>) {
  // Every other gap between cuts is a range, and the shown IDs run the opposite way.
  edges = Set.of(cuts).keys().sorted()
  var ranges = List<Range>(), user_ids = copy others
  for at in 1..edges.size by 2 {
    (start, end) = (edges[at - 1], edges[at])
    ranges.push(Range { recorded: start, shown: ids.unset_id - end, count: end - start })
    user_ids.extend([start -% 1, start, end - 1, end])
  }

  lines = ranges.map(range => "{range.recorded} {range.shown} {range.count}")
  Fs.files["generated/any.map"] = lines.join("\n").into_bytes()
  Library.read_maps.answer_next([Namespace { name: "any", users: ranges }])
  viewers = Viewers.load("generated")
  expect viewers.translate(viewers.all[0], user_ids, []).users.size == Set.of(user_ids).size
}
