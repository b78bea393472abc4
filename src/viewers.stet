// Lookups for every viewer, which outlast a crash of the library. Nothing can be proved about its
// Python, so each answer is checked here.
import reopen
import tasks
import ./ids { Id, IdKind, IdMap, View }
import ./kept_users { KeptId }
import ./library { Namespace, Namespaces }
import ./library_faults { LibraryFault, max_attempts }
import ./map_folder { Viewer }
import ./viewer_maps { Views }

pub type Viewers { pub readonly all: List<Viewer>, namespaces: Namespaces }

pub fn Viewers.load(folder: Path, kept: [KeptId]) -> Viewers {
  claim if succeeds { map_folder.are_viewers_of(folder, kept, result.all) }

  all = map_folder.read_viewers(folder, kept)

  // After a crash, this call is repeated with the same arguments. It's given the ranges and not the
  // folder, so that a file that has changed in the meantime can't change how a record is rewritten.
  maps = all.map(viewer => namespace_of(viewer))
  Viewers { all, namespaces: reopen.after_crash(() => Namespaces.load(maps)) }
}

fn namespace_of(viewer: Viewer) -> Namespace {
  maps = viewer.maps
  Namespace { name: viewer.name, users: maps.users.ranges, groups: maps.groups?.ranges }
}

// Returns how `viewer`, which has to be one of `all`, sees each ID.
pub fn Viewers.translate(self, viewer: Viewer, user_ids: [Id], group_ids: [Id]) -> Views {
  claim if succeeds {
    ids.are_right(viewer.maps.users.ranges, user_ids, result.users)
      and match (viewer.maps.groups, result.groups) {
        (some(map), some(views)) => ids.are_right(map.ranges, group_ids, views)
        (none, none) => true
        else => false
      }
  }

  // It only fails if a lookup does, and each lookup is checked against the map of its own kind.
  claim if fails { Viewers.look_up failed }
  claim before Viewers.look_up(_, name, kind, map, _) {
    name == viewer.name
      and if kind is :user { map == viewer.maps.users } else { viewer.maps.groups == map }
  }

  users = @look_up(viewer.name, :user, viewer.maps.users, user_ids)
  group_map = viewer.maps.groups else return Views { users, groups: none }
  Views { users, groups: @look_up(viewer.name, :group, group_map, group_ids) }
}

fn Viewers.look_up(self, name: Str, kind: IdKind, map: IdMap, asked: [Id]) -> Map<Id, View> {
  claim if succeeds { ids.are_right(map.ranges, asked, result) }

  // Right answers are never refused.
  claim if fails {
    every Viewers.ask_library(_, _, _, _) returned given {
      any at in 0..min(asked.size, given.size) {
        not ids.is_right(map.ranges, asked[at], given[at])
      }
    }
  }

  answers = @ask_library(name, kind, asked)
  var views = Map<Id, View>()
  for at, id in asked {
    if not map.confirms(id, answers[at]) {
      noun = if kind is :group { "group ID" } else { "ID" }
      fail LibraryFault { message: "it gave a wrong answer for {noun} {id} in {name}" }
    }

    views[id] = answers[at]
  }

  views
}

// A crash of the library is a panic here, and the next call restarts it. An answer that breaks a
// guarded claim is a panic too, and one that doesn't fit its type is :malformed. A lookup changes
// nothing, so it's safe to repeat.
fn Viewers.ask_library(self, name: Str, kind: IdKind, asked: [Id]) -> List<View> {
  library_faults.retry(() => {
    reply = tasks.isolated(() => @namespaces.translate(name, kind, asked)) catch _ { none }
    some(:ok(views)) = reply else fail LibraryFault {
      message: "it gave no usable answer for {name} in {max_attempts} attempts",
    }

    views
  })
}
