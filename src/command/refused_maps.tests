// Maps that the real library refuses as it reads them, so these have to be files in testdata/.
import server/scenarios { read_file, run_command }
import ../main { failure, with_tool }

fn expect_refusal(name: Str, reason: Str) {
  folder = "testdata/refused/{name}"
  with_tool(() => {
    expect run_command("--maps {folder} --out out in") == failure(2, "{folder}: {reason}")
    expect read_file("out/db.log") is none and read_file("out/web.log") is none
  })
}

test "overlapping ranges are refused before anything is written" with scenarios {
  expect_refusal(
    "overlapping",
    "web.map: the ranges 0 100000 1000 and 999 5000 10 overlap in their inside IDs",
  )
}

test "overlapping groups are refused, and quoted as the file has them" with scenarios {
  expect_refusal(
    "overlapping_groups",
    "web.gid_map: the ranges 0 100000 1000 and 1000 100999 10 overlap in their host IDs",
  )
}

test "a namespace with both user maps is refused before anything is written" with scenarios {
  expect_refusal("two_user_maps", "web.map and web.uid_map: a viewer can only have one user map")
}

test "a group map with no user map is refused before anything is written" with scenarios {
  expect_refusal("no_user_map", "web.gid_map: there's no web.uid_map or web.map beside it")
}
