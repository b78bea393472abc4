// Reads the viewers from the maps folder. Nothing can be proved about the Python that loads their
// maps, so the files are read here too, and the two readings have to agree.
import grants
import io
import ./ids { IdMap, Range }
import ./kept_users { KeptId }
import ./library { BadMap, Library }
import ./library_faults { LibraryFault }
import ./map_files { MapName }
import ./viewer_maps { Maps }

pub type Viewer { pub readonly name: Text, pub readonly maps: Maps }

pub fn read_viewers(folder: Path, kept: [KeptId]) -> List<Viewer> {
  claim if succeeds { are_viewers_of(folder, kept, result) }

  // The two readings also differ if a file is replaced between them, so that gets another try.
  all = library_faults.retry(() => read_and_compare(folder, kept))
  if all.is_empty() {
    fail BadMap { message: "there's no file named NAMESPACE.map or NAMESPACE.uid_map" }
  }

  all
}

// There's a viewer for each user map in the folder, and it has just the ranges in that file and
// those for the kept users. It has a group map just if the folder has one of its name, with the
// ranges in that.
pub spec fn are_viewers_of(folder: Path, kept: [KeptId], all: [Viewer]) -> Bool {
  any io.list_names(listed) returned file_names {
    listed == folder
      and have_maps(folder, kept, file_names.filter_map(name => MapName.of(name)), all)
  }
}

spec fn have_maps(folder: Path, kept: [KeptId], names: [MapName], all: [Viewer]) -> Bool {
  user_maps = names.filter(name => name.format is not :gid_map)
  map_files.are_complete(names)
    and all.size == user_maps.size
    and every at, viewer in all { is_viewer_of(folder, kept, names, user_maps[at], viewer) }
}

spec fn is_viewer_of(
  folder: Path,
  kept: [KeptId],
  names: [MapName],
  user_map: MapName,
  viewer: Viewer,
) -> Bool {
  group_map = MapName { namespace: user_map.namespace, format: :gid_map }
  viewer.name == user_map.namespace
    and any own: IdMap {
      was_read(folder, user_map, own)
        and kept_users.keeps(own.ranges, kept, viewer.maps.users.ranges)
    }
    and match viewer.maps.groups {
      some(map) => names.has(group_map) and was_read(folder, group_map, map)
      none => not names.has(group_map)
    }
}

spec fn was_read(folder: Path, name: MapName, map: IdMap) -> Bool {
  map_path(folder, name) returns _ and any io.read(path, _) returned contents {
    path == map_path(folder, name) and map_files.describes(contents, name.format, map.ranges)
  }
}

// The library loads the files, and then they're read again here to see that it got them right.
fn read_and_compare(folder: Path, kept: [KeptId]) -> List<Viewer> {
  claim if succeeds { are_viewers_of(folder, kept, result) }

  loaded = Library.read_maps(grants.readable(folder))
  names = io.list_names(folder).filter_map(name => MapName.of(name))
  if not map_files.have_one_user_map(names) {
    fail LibraryFault { message: "it accepted a namespace without just one user map" }
  }

  listed = Set.of(names)
  user_maps = names.filter(name => name.format is not :gid_map)
  if loaded.map(each => (each.name, each.groups is not none))
      != user_maps.map(name => (name.namespace, listed.has(name.group_map()))) {
    fail LibraryFault { message: "it didn't load the map files that the folder has" }
  }

  var all = List<Viewer>()
  for at, name in user_maps {
    invariant all.size == at
    invariant every i, viewer in all { is_viewer_of(folder, kept, names, user_maps[i], viewer) }

    own = read_again(folder, name, loaded[at].users)
    var maps = Maps { users: kept_users.add_to(own, kept), groups: none }
    if loaded[at].groups is some(ranges) {
      maps.groups = read_again(folder, name.group_map(), ranges)
    }

    all.push(Viewer { name: name.namespace, maps })
  }

  all
}

fn read_again(folder: Path, name: MapName, loaded: [Range]) -> IdMap {
  claim if succeeds { was_read(folder, name, result) }

  noun = if name.format is :gid_map { "group map" } else { "map" }
  map = map_files.parse(io.read(map_path(folder, name)), name.format)
    else fail LibraryFault { message: "it accepted an invalid {noun} for {name.namespace}" }
  if loaded != map.ranges {
    fail LibraryFault { message: "it misread the {noun} for {name.namespace}" }
  }

  map
}

fn map_path(folder: Path, name: MapName) -> Path { "{folder}/{name.namespace}{name.format.suffix}" }
