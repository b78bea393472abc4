// The Python library, python/idmap.py. library.py answers the port.
import grants
import ./ids { Id, Range, View }

// A namespace's ranges, in order of their inside IDs.
pub data MapFile { namespace: Text, ranges: List<Range> }

pub data BadMap { message: Text }

// Every namespace's map, held by Python.
pub foreign type Namespaces

pub port Library {
  read_maps(folder: grants.Readable) readonly -> List<MapFile> fails BadMap

  Namespaces.load(maps: [MapFile]) -> Namespaces

  Namespaces.translate(self, namespace: Str, ids: [Id]) readonly -> List<View>
    guarded claim result.size == ids.size
    guarded claim every i, view in result {
      if view is :mapped(shown, range) { range.maps(ids[i], shown) }
    }
}
