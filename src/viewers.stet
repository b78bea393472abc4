// The viewer namespaces. Nothing can be proved about the Python that loads their maps and answers
// lookups, so everything that it returns is checked here.
import grants
import io
import reopen
import tasks
import ./ids { Id, IdKind, IdMap, Range, View }
import ./kept_users { KeptId }
import ./library { BadMap, Library, Namespace, Namespaces }
import ./map_files { MapName }
import ./viewer_maps { Maps, Views }

pub type Viewer { pub readonly name: Text, pub readonly maps: Maps }
pub type Viewers { pub readonly all: List<Viewer>, namespaces: Namespaces }

// A library that fails this often on one question isn't going to answer it.
const max_attempts = 3

pub data LibraryFault { message: Text }

pub fn Viewers.load(folder: Path, kept: [KeptId] = []) -> Viewers {
  claim if succeeds { are_viewers_of(folder, kept, result.all) }

  all = read_viewers(folder, kept)
  if all.is_empty() {
    fail BadMap { message: "there's no file named NAMESPACE.map or NAMESPACE.uid_map" }
  }

  // After a crash, this call is repeated with the same arguments. It's given the ranges and not the
  // folder, so that a file that has changed in the meantime can't change how a record is rewritten.
  maps = all.map(viewer => viewer.namespace())
  Viewers { all, namespaces: reopen.after_crash(() => Namespaces.load(maps)) }
}

// There's a viewer for each user map in the folder, and it has just the ranges in that file and
// those for the kept users. It has a group map just if the folder has one of its name, with the
// ranges in that.
pub spec fn are_viewers_of(folder: Path, kept: [KeptId], all: [Viewer]) -> Bool {
  any io.list_names(listed) returned file_names {
    listed == folder
      and have_maps(folder, kept, file_names.filter_map(name => MapName.of(name)), all)
  }
}

spec fn have_maps(folder: Path, kept: [KeptId], names: [MapName], all: [Viewer]) -> Bool {
  user_maps = names.filter(name => name.format is not :gid_map)
  map_files.are_complete(names)
    and all.size == user_maps.size
    and every at, viewer in all { is_viewer_of(folder, kept, names, user_maps[at], viewer) }
}

spec fn is_viewer_of(
  folder: Path,
  kept: [KeptId],
  names: [MapName],
  user_map: MapName,
  viewer: Viewer,
) -> Bool {
  group_map = MapName { namespace: user_map.namespace, format: :gid_map }
  viewer.name == user_map.namespace
    and any own: IdMap {
      was_read(folder, user_map, own)
        and kept_users.keeps(own.ranges, kept, viewer.maps.users.ranges)
    }
    and match viewer.maps.groups {
      some(map) => names.has(group_map) and was_read(folder, group_map, map)
      none => not names.has(group_map)
    }
}

spec fn was_read(folder: Path, name: MapName, map: IdMap) -> Bool {
  map_path(folder, name) returns _ and any io.read(path, _) returned contents {
    path == map_path(folder, name) and map_files.describes(contents, name.format, map.ranges)
  }
}

// The two readings also differ if a file is replaced between them, so that gets another try.
fn read_viewers(folder: Path, kept: [KeptId]) -> List<Viewer> {
  for _ in 1..max_attempts {
    return read_and_compare(folder, kept) catch LibraryFault(_) { continue }
  }

  read_and_compare(folder, kept)
}

// The library loads the files, and then they're read again here to see that it got them right.
fn read_and_compare(folder: Path, kept: [KeptId]) -> List<Viewer> {
  claim if succeeds { are_viewers_of(folder, kept, result) }

  loaded = Library.read_maps(grants.readable(folder))
  names = io.list_names(folder).filter_map(name => MapName.of(name))
  if not map_files.have_one_user_map(names) {
    fail LibraryFault { message: "it accepted a namespace without just one user map" }
  }

  listed = Set.of(names)
  user_maps = names.filter(name => name.format is not :gid_map)
  if loaded.map(each => (each.name, each.groups is not none))
      != user_maps.map(name => (name.namespace, listed.has(name.group_map()))) {
    fail LibraryFault { message: "it didn't load the map files that the folder has" }
  }

  var all = List<Viewer>()
  for at, name in user_maps {
    invariant all.size == at
    invariant every i, viewer in all { is_viewer_of(folder, kept, names, user_maps[i], viewer) }

    own = read_again(folder, name, loaded[at].users)
    var maps = Maps { users: kept_users.add_to(own, kept), groups: none }
    if loaded[at].groups is some(ranges) {
      maps.groups = read_again(folder, name.group_map(), ranges)
    }

    all.push(Viewer { name: name.namespace, maps })
  }

  all
}

fn read_again(folder: Path, name: MapName, loaded: [Range]) -> IdMap {
  claim if succeeds { was_read(folder, name, result) }

  noun = if name.format is :gid_map { "group map" } else { "map" }
  map = map_files.parse(io.read(map_path(folder, name)), name.format)
    else fail LibraryFault { message: "it accepted an invalid {noun} for {name.namespace}" }
  if loaded != map.ranges {
    fail LibraryFault { message: "it misread the {noun} for {name.namespace}" }
  }

  map
}

fn map_path(folder: Path, name: MapName) -> Path { "{folder}/{name.namespace}{name.format.suffix}" }

fn Viewer.namespace(self) -> Namespace {
  Namespace { name: @name, users: @maps.users.ranges, groups: @maps.groups?.ranges }
}

// Returns how `viewer`, which has to be one of `all`, sees each ID.
pub fn Viewers.translate(self, viewer: Viewer, user_ids: [Id], group_ids: [Id]) -> Views {
  claim if succeeds {
    ids.are_right(viewer.maps.users.ranges, user_ids, result.users)
      and match (viewer.maps.groups, result.groups) {
        (some(map), some(views)) => ids.are_right(map.ranges, group_ids, views)
        (none, none) => true
        else => false
      }
  }

  // It only fails if a lookup does, and each lookup is checked against the map of its own kind.
  claim if fails { Viewers.look_up failed }
  claim before Viewers.look_up(_, name, kind, map, _) {
    name == viewer.name
      and if kind is :user { map == viewer.maps.users } else { viewer.maps.groups == map }
  }

  users = @look_up(viewer.name, :user, viewer.maps.users, user_ids)
  group_map = viewer.maps.groups else return Views { users, groups: none }
  Views { users, groups: @look_up(viewer.name, :group, group_map, group_ids) }
}

fn Viewers.look_up(self, name: Str, kind: IdKind, map: IdMap, asked: [Id]) -> Map<Id, View> {
  claim if succeeds { ids.are_right(map.ranges, asked, result) }

  // Right answers are never refused.
  claim if fails {
    every Viewers.ask_library(_, _, _, _) returned given {
      any at in 0..min(asked.size, given.size) {
        not ids.is_right(map.ranges, asked[at], given[at])
      }
    }
  }

  answers = @ask_library(name, kind, asked)
  var views = Map<Id, View>()
  for at, id in asked {
    if not map.confirms(id, answers[at]) {
      noun = if kind is :group { "group ID" } else { "ID" }
      fail LibraryFault { message: "it gave a wrong answer for {noun} {id} in {name}" }
    }

    views[id] = answers[at]
  }

  views
}

// A crash of the library is a panic here, and the next call restarts it. An answer that breaks a
// guarded claim is a panic too, and one that doesn't fit its type is :malformed. A lookup changes
// nothing, so it's safe to repeat.
fn Viewers.ask_library(self, name: Str, kind: IdKind, asked: [Id]) -> List<View> {
  for _ in 0..max_attempts {
    reply = tasks.isolated(() => @namespaces.translate(name, kind, asked)) catch _ { continue }
    if reply is :ok(views) { return views }
  }

  fail LibraryFault { message: "it gave no usable answer for {name} in {max_attempts} attempts" }
}
