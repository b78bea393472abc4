// The Python library, python/idmap.py. library.py answers the port.
import grants
import ./ids { Id, IdKind, Range, View }

// A namespace's ranges, in order of their recorded IDs. It needn't have a group map.
pub data Namespace { name: Text, users: List<Range>, groups: List<Range>? = none }

pub data BadMap { message: Text }

// Every namespace's maps, held by Python.
pub foreign type Namespaces

pub port Library {
  read_maps(folder: grants.Readable) readonly -> List<Namespace> fails BadMap

  Namespaces.load(maps: [Namespace]) -> Namespaces

  // The first lookup after a crash waits for the restart. Without `within`, the runtime would only
  // give that 10 seconds.
  Namespaces.translate(self, namespace: Str, kind: IdKind, ids: [Id]) readonly within forever
    -> List<View>
    guarded claim if result is :ok(views) { views.size == ids.size }
    guarded claim if result is :ok(views) {
      every i, view in views {
        if view is :mapped(shown, range) { range.maps(ids[i], shown) }
      }
    }
}
