import system { FakeDisk }
import ./library { Namespace }
import ./library_faults { max_attempts }

const samples = embed "../testdata/"

// The library reads the real testdata/, and Stet reads this copy of it.
pub fn disk_with_samples() -> FakeDisk {
  var disk = FakeDisk.new()
  for (name, contents) in samples { disk.files["testdata/{name}"] = copy contents }
  disk
}

with Fs, Disk, FileInfo, FileControl = disk_with_samples()

fn read_samples() -> List<Viewer> { read_viewers("testdata/maps", []) }

// The two maps in testdata/maps: db.map, and the two ranges of web.map.
const db_map = Namespace { name: "db", users: [Range { recorded: 1000, shown: 0, count: 1 }] }
const system_users = Range { recorded: 0, shown: 100_000, count: 1000 }
pub const people = Range { recorded: 1000, shown: 5000, count: 10 }

// Has the library say this for web.map, however often it's asked.
fn always_read_web_as(ranges: [Range]) {
  for _ in 0..max_attempts {
    Library.read_maps.answer_next([db_map, Namespace { name: "web", users: ranges }])
  }
}

test "a folder with no maps is refused" { expect read_viewers("testdata", []) fails BadMap { .. } }

test "overlapping ranges are refused even if the library lets them through" {
  Fs.files["testdata/maps/web.map"] = copy "1000 5000 10\n1000 5000 10\n".bytes
  always_read_web_as([people, people])
  expect read_samples() fails LibraryFault { message: "it accepted an invalid map for web" }
}

test "a library that drops, adds, repeats or changes a range is caught" {
  swapped = Range { recorded: 5000, shown: 1000, count: 10 }
  choices: List<List<Range>> = [
    [],
    [system_users],
    [system_users, people, swapped],
    [system_users, people, people],
    [system_users, swapped],
    [system_users, Range { ..people, count: 9 }],
  ]
  always_read_web_as(choices[each(0..choices.size)])
  expect read_samples() fails LibraryFault { message: "it misread the map for web" }
}

test "a library that drops or adds a viewer is caught" {
  count = each(0, 1, 3)
  for _ in 0..max_attempts { Library.read_maps.answer_next(List.filled(count, db_map)) }
  expect read_samples() fails LibraryFault {
    message: "it didn't load the map files that the folder has",
  }
}

test "two user maps are refused even if the library lets them through" {
  Fs.files["testdata/maps/web.uid_map"] = []
  always_read_web_as([system_users, people])
  expect read_samples() fails LibraryFault {
    message: "it accepted a namespace without just one user map",
  }
}

// The two maps in testdata/container.
pub const web_users = Range { recorded: 100_000, shown: 0, count: 65_536 }
const web_groups = Range { recorded: 200_000, shown: 0, count: 65_536 }

fn read_container() -> List<Viewer> { read_viewers("testdata/container", []) }

fn always_read_groups_as(take groups: List<Range>?) {
  for _ in 0..max_attempts {
    Library.read_maps.answer_next([Namespace { name: "web", users: [web_users], groups }])
  }
}

test "a user map and a group map make one viewer" {
  [viewer] = read_container() else panic("there's one viewer")
  expect viewer.maps.users.ranges == [web_users] and viewer.maps.groups?.ranges == [web_groups]
}

test "a library that misreads a group map is caught" {
  unswapped = Range { recorded: 0, shown: 200_000, count: 65_536 }
  always_read_groups_as([each(web_users, unswapped)])
  expect read_container() fails LibraryFault { message: "it misread the group map for web" }
}

test "a library that drops or adds a group map is caught" {
  if each(true, false) {
    always_read_groups_as(none)
  } else {
    _ = Fs.files.swap_remove("testdata/container/web.gid_map")
  }

  expect read_container() fails LibraryFault {
    message: "it didn't load the map files that the folder has",
  }
}

test "overlapping groups are refused even if the library lets them through" {
  Fs.files["testdata/container/web.gid_map"] = copy "0 200000 65536\n0 200000 65536\n".bytes
  always_read_groups_as([web_groups, web_groups])
  expect read_container() fails LibraryFault { message: "it accepted an invalid group map for web" }
}

test "a group map with no user map is refused even if the library lets it through" {
  Fs.files["testdata/container/db.gid_map"] = []
  expect read_container() fails LibraryFault {
    message: "it accepted a namespace without just one user map",
  }
}

test "a map that's replaced between the two readings is read again" {
  Library.read_maps.answer_next([db_map, Namespace { name: "web", users: [people] }])
  expect read_samples()[1].maps.users.ranges == [system_users, people]
}
