import sim
import tasks

const system_users = Range { recorded: 0, shown: 100_000, count: 1000 }
const people = Range { recorded: 1000, shown: 5000, count: 10 }

test "a folder's maps are read in order" {
  expect Library.read_maps(grants.readable("testdata/maps")) == [
    Namespace { name: "db", users: [Range { recorded: 1000, shown: 0, count: 1 }] },
    Namespace { name: "web", users: [system_users, people] },
  ]
}

test "a map with overlapping ranges is refused" {
  expect Library.read_maps(grants.readable("testdata/refused/overlapping")) fails BadMap {
    message: "web.map: the ranges 0 100000 1000 and 999 5000 10 overlap in their inside IDs",
  }
}

test "each namespace has its own view" {
  namespaces = Namespaces.load(Library.read_maps(grants.readable("testdata/maps")))
  expect namespaces.translate("web", :user, [999, 1009, 1010, 4_294_967_295])
    == :ok([:mapped(100_999, system_users), :mapped(5009, people), :overflow, :unset])
  expect namespaces.translate("db", :user, [999]) == :ok([:overflow])
}

test "users and groups each have their own map" {
  namespaces = Namespaces.load(Library.read_maps(grants.readable("testdata/container")))
  users = Range { recorded: 100_000, shown: 0, count: 65_536 }
  groups = Range { ..users, recorded: 200_000 }
  expect namespaces.translate("web", :user, [100_033, 200_033])
    == :ok([:mapped(33, users), :overflow])
  expect namespaces.translate("web", :group, [100_033, 200_033])
    == :ok([:overflow, :mapped(33, groups)])
}

test "an answer that doesn't fit its range is stopped" {
  namespaces = Namespaces.load([])
  sim.allow_panics(1)
  Library.translate.answer_next(
    :ok(each([:mapped(5002, people)], [:mapped(101_001, system_users)], []))
  )
  expect tasks.isolated(() => namespaces.translate("web", :user, [1001])) fails tasks.StopReport {
    reason: :panic,
    ..,
  }
}
