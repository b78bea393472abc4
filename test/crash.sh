#!/bin/sh
# Kills the real Python process in mid-stream. The output has to be what it is without a crash.
set -eu

fail() { echo "$1: $(cat err)"; exit 1; }

# Waits up to 30 seconds for a command to succeed.
wait_until() {
  tries=0
  until "$@"; do
    tries=$((tries + 1))
    [ "$tries" -lt 600 ] || fail "gave up waiting for: $*"
    sleep 0.05
  done
}

has_lines() { [ -f "$1" ] && [ "$(wc -l < "$1")" -ge "$2" ]; }
is_gone() { ! kill -0 "$1" 2> /dev/null; }

# The program's child is the process that starts the library, and the library is that one's child.
kill_library() {
  library=$(pgrep -P "$(pgrep -P "$program")") || fail "the library isn't running"
  kill -KILL "$library"
}

mkdir maps
echo '0 100000 65536' > maps/web.map
echo '1000 0 1' > maps/db.map
echo '500 0 2000' > maps/app.uid_map
echo '7 1000 60000' > maps/app.gid_map
awk 'BEGIN { for (n = 0; n < 70000; n++) print "auid=4294967295 uid=" n " euid=1000 gid=" n }' > records
cat records records records records records > all
"$PROGRAM" --maps maps --out expected --keep-users 0,69999 all
grep -q ' uid=69999 ' expected/web.log

mkfifo pipe
"$PROGRAM" --maps maps --out crashed --keep-users 0,69999 < pipe 2> err &
program=$!
exec 3> pipe
cat records >&3

# Between records, first after a map has changed, and then after the maps are gone.
wait_until has_lines crashed/web.log 70000
echo '0 200000 10' | tee maps/web.map maps/app.uid_map maps/app.gid_map > maps/web.gid_map
kill_library
wait_until is_gone "$library"
cat records >&3

wait_until has_lines crashed/web.log 140000
rm maps/*
kill_library
wait_until is_gone "$library"
cat records >&3

# In the middle of a call, which the library can't finish while it's stopped.
wait_until has_lines crashed/web.log 210000
kill -STOP "$(pgrep -P "$(pgrep -P "$program")")"
cat records records >&3 &
sleep 0.5
kill_library

exec 3>&-
wait "$program" || fail "the program exited with $?"
diff -r expected crashed > differences || fail "$(head differences)"
