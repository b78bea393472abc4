import sim
import ./ids { Range }
import ./library { MapFile }

const people = Range { inside: 1000, outside: 5000, count: 10 }

fn load_samples() -> Viewers { Viewers.load(grants.readable("testdata/maps")) }

test "each map file is a viewer" {
  viewers = load_samples()
  expect viewers.all.map(viewer => viewer.name) == ["db", "web"]
  expect viewers.translate(viewers.all[0], [1001]).values() == [:overflow]
  expect viewers.translate(viewers.all[1], [1001]).values() == [:mapped(5001, people)]
}

test "a folder with no maps is refused" {
  expect Viewers.load(grants.readable("testdata")) fails BadMap { .. }
}

test "overlapping ranges are refused even if the library lets them through" {
  Library.read_maps.answer_next([MapFile { namespace: "web", ranges: [people, people] }])
  expect load_samples() fails LibraryFault { message: "it accepted an invalid map for web" }
}

test "a wrong answer is refused, even one that fits the range that it names" {
  viewers = load_samples()
  made_up = Range { inside: 1000, outside: 0, count: 10 }
  Library.translate.answer_next([each(View.overflow, :unset, :mapped(1, made_up))])
  expect viewers.translate(viewers.all[1], [1001]) fails LibraryFault {
    message: "it gave a wrong answer for ID 1001 in web",
  }
}

test "a lookup that's stopped is tried three times in all" {
  viewers = load_samples()
  bad_answers = each(1, 2, 3)
  sim.allow_panics(bad_answers)
  for _ in 0..bad_answers { Library.translate.answer_next([:mapped(5002, people)]) }

  if bad_answers < 3 {
    expect viewers.translate(viewers.all[1], [1001]).values() == [:mapped(5001, people)]
  } else {
    expect viewers.translate(viewers.all[1], [1001]) fails LibraryFault {
      message: "it gave no usable answer for web in 3 attempts",
    }
  }
}

// `translate` fails on any wrong answer, so this tries the real library against the proved check.
test "the library's answers are right on any map" (cuts: List<Id>, others: List<Id>) {
  // Every other gap between cuts is a range, and the outside IDs run the opposite way.
  edges = Set.of(cuts).keys().sorted()
  var ranges = List<Range>(), user_ids = copy others
  for at in 1..edges.size by 2 {
    (start, end) = (edges[at - 1], edges[at])
    ranges.push(Range { inside: start, outside: ids.unset_id - end, count: end - start })
    user_ids.extend([start -% 1, start, end - 1, end])
  }

  Library.read_maps.answer_next([MapFile { namespace: "any", ranges }])
  viewers = load_samples()
  expect viewers.translate(viewers.all[0], user_ids).size == Set.of(user_ids).size
}
