#!/bin/sh
# Runs a copy of the program whose Python library has been given a bug, and looks at what it leaves.
set -eu

fail() { echo "$1: $(cat err)"; exit 1; }

mkdir faulty
cp "$PROGRAM" faulty/main
cp -RL "$PROGRAM.foreign" faulty/main.foreign
library=$(echo faulty/main.foreign/*/project/idmap.py)
cp "$library" sound.py
rm -rf "$(dirname "$library")/__pycache__"

# Adds the Python on standard input to the library, and then runs the program and checks its exit code.
run_with_bug() {
  cat sound.py - > "$library"
  rm -rf out
  code=0
  faulty/main --maps maps --out out records 2> err || code=$?
  [ "$code" = "$1" ] || fail "expected exit code $1, but got $code"
}

expect_error() { grep -qF -- "$1" err || fail "expected '$1'"; }

# Each stream has some whole records from the start, and web's stops before the one with ID 50000.
expect_early_records() {
  for viewer in db web; do
    count=$(wc -l < "out/$viewer.log")
    [ "$count" -gt 0 ] || fail "$viewer got no records"
    head -n "$count" "expected/$viewer.log" | cmp - "out/$viewer.log"
  done
  [ "$(wc -l < out/web.log)" -le 50000 ] || fail "web got the record that the library failed on"
}

mkdir maps
echo '0 100000 65536' > maps/web.map
echo '1000 0 1' > maps/db.map
awk 'BEGIN { for (n = 0; n < 70000; n++) print "auid=4294967295 uid=" n " euid=1000" }' > records
"$PROGRAM" --maps maps --out expected records

run_with_bug 0 < /dev/null
diff -r expected out

# It crashes whenever it's asked about one ID.
run_with_bug 4 <<'END'
sound = IdMap.translate
IdMap.translate = lambda self, id: os._exit(9) if id == 50000 else sound(self, id)
END
expect_error 'it gave no usable answer for db in 3 attempts'
expect_early_records

# It takes that ID to be uncovered.
run_with_bug 4 <<'END'
sound = IdMap.translate
IdMap.translate = lambda self, id: Translation(OVERFLOW_ID, None) if id == 50000 else sound(self, id)
END
expect_error 'it gave a wrong answer for ID 50000 in web'
expect_early_records

# It crashes after every 30,000 IDs, and each restart gets further.
run_with_bug 0 <<'END'
sound, answers = IdMap.translate, iter(range(30000))
IdMap.translate = lambda self, id: os._exit(9) if next(answers, None) is None else sound(self, id)
END
expect_error 'exited with code 9'
diff -r expected out

# It reads a map's first two columns the wrong way round.
run_with_bug 4 <<'END'
sound = parse_map
parse_map = lambda *given: IdMap(Range(b, a, count) for a, b, count in sound(*given).ranges)
END
expect_error 'it misread the map for db'
test ! -e out

# It crashes during the first load: as it reads the files, and then as it takes in their ranges.
run_with_bug 101 <<'END'
load_folder = lambda folder: os._exit(9)
END
test ! -e out

run_with_bug 101 <<'END'
def load_folder(folder, sound=load_folder):
    maps = sound(folder)
    IdMap.__init__ = lambda self, ranges: os._exit(9)
    return maps
END
test ! -e out

# It crashes as it starts, and then as it shuts down.
run_with_bug 2 <<'END'
os._exit(9)
END
expect_error "can't start"
test ! -e out

run_with_bug 101 <<'END'
import atexit
atexit.register(os._exit, 9)
END
diff -r expected out

# The rest have a group map, and nearly every ID is a group's.
rm -r maps/* expected
echo '0 0 1' > maps/web.uid_map
echo '100000 0 65536' > maps/web.gid_map
awk 'BEGIN { for (n = 0; n < 70000; n++) print "auid=4294967295 uid=0 gid=" n }' > records
"$PROGRAM" --maps maps --out expected records

# It crashes after every 30,000 IDs.
run_with_bug 0 <<'END'
sound, answers = IdMap.translate, iter(range(30000))
IdMap.translate = lambda self, id: os._exit(9) if next(answers, None) is None else sound(self, id)
END
expect_error 'exited with code 9'
diff -r expected out

# It reads a group map as it would a .map.
run_with_bug 4 <<'END'
LAYOUTS[".gid_map"] = PLAIN
END
expect_error 'it misread the group map for web'
test ! -e out

# It looks groups up in the user map.
run_with_bug 4 <<'END'
sound = IdMap.translate
IdMap.translate = lambda self, id: sound(IdMap([Range(0, 0, 1)]), id)
END
expect_error 'it gave a wrong answer for group ID 0 in web'
test ! -s out/web.log
