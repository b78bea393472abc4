// The viewer namespaces. Nothing can be proved about the Python that loads their maps and answers
// lookups, so everything that it returns is checked here.
import grants
import reopen
import tasks
import ./ids { Id, IdMap, View }
import ./library { BadMap, Library, Namespaces }

pub type Viewer { pub readonly name: Text, pub readonly map: IdMap }
pub type Viewers { pub readonly all: List<Viewer>, namespaces: Namespaces }

// A library that fails this often on one question isn't going to answer it.
const max_attempts = 3

pub data LibraryFault { message: Text }

pub fn Viewers.load(folder: grants.Readable) -> Viewers {
  maps = Library.read_maps(folder)
  if maps.is_empty() {
    fail BadMap { message: "there's no file named NAMESPACE.map" }
  }

  var all = List<Viewer>()
  for file in maps {
    map = IdMap.of(file.ranges)
      else fail LibraryFault { message: "it accepted an invalid map for {file.namespace}" }
    all.push(Viewer { name: file.namespace, map })
  }

  // After a crash, this call is repeated with the same arguments. It's given the ranges and not the
  // folder, so that a file that has changed in the meantime can't change how a record is rewritten.
  Viewers { all, namespaces: reopen.after_crash(() => Namespaces.load(maps)) }
}

// Returns how `viewer`, which has to be one of `all`, sees each ID.
pub fn Viewers.translate(self, viewer: Viewer, user_ids: [Id]) -> Map<Id, View> {
  claim if succeeds {
    every id in user_ids {
      result.get(id) is some(view) and ids.is_right(viewer.map.ranges, id, view)
    }
  }

  answers = @ask_library(viewer.name, user_ids)
  var views = Map<Id, View>()
  for at, id in user_ids {
    if not viewer.map.confirms(id, answers[at]) {
      fail LibraryFault { message: "it gave a wrong answer for ID {id} in {viewer.name}" }
    }

    views[id] = answers[at]
  }

  views
}

// A crash of the library is a panic here, and the next call restarts it. An answer that breaks a
// guarded claim is a panic too. A lookup changes nothing, so it's safe to repeat.
fn Viewers.ask_library(self, name: Str, user_ids: [Id]) -> List<View> {
  for _ in 0..max_attempts {
    return tasks.isolated(() => @namespaces.translate(name, user_ids)) catch _ { continue }
  }

  fail LibraryFault { message: "it gave no usable answer for {name} in {max_attempts} attempts" }
}
