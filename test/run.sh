#!/bin/sh
# Tests the output and exit codes of the built program, $PROGRAM. It runs in an empty folder.
set -eu

# Runs a command, saves what it prints in the files out and err, and checks its exit code.
expect_exit() {
  expected_code=$1
  shift
  code=0
  "$@" > out 2> err || code=$?
  if [ "$code" != "$expected_code" ]; then
    echo "$*: expected exit code $expected_code, but got $code: $(cat err)"
    exit 1
  fi
}

expect_text() {
  grep -qF -- "$2" "$1" || { echo "expected '$2' in $1, but got: $(cat "$1")"; exit 1; }
}

mkdir maps
echo '0 100000 65536' > maps/web.map
echo '1000 0 1' > maps/db.map
echo 'type=SYSCALL auid=4294967295 uid=1000 euid=0' > in

expect_exit 0 "$PROGRAM" --maps maps --out views in
echo 'type=SYSCALL auid=4294967295 uid=101000 euid=100000' | diff - views/web.log
echo 'type=SYSCALL auid=4294967295 uid=0 euid=65534 orig_euid=0' | diff - views/db.log
ls -l views/web.log | grep -q '^-rw-------'

expect_exit 0 "$PROGRAM" --maps maps --out piped < in
diff -r views piped

# README.md's example, with the kernel's own two maps.
mkdir kernel
printf '%10d %10d %10d\n' 0 100000 65536 > kernel/web.uid_map
printf '%10d %10d %10d\n' 0 200000 65536 > kernel/web.gid_map
echo 'type=SYSCALL auid=4294967295 uid=100033 gid=200033 egid=0' > on_host
expect_exit 0 "$PROGRAM" --maps kernel --out in_container on_host
echo 'type=SYSCALL auid=4294967295 uid=33 gid=33 egid=65534 orig_egid=0' | diff - in_container/web.log

# README.md's example of --keep-users. The list isn't taken for FILE, wherever it comes.
echo 'type=SYSCALL auid=700001 uid=100033 euid=700002 gid=700001' > by_admin
expect_exit 0 "$PROGRAM" --maps kernel --out kept --keep-users 700001,700003 by_admin
echo 'type=SYSCALL auid=700001 uid=33 euid=65534 orig_euid=700002 gid=65534 orig_gid=700001' | diff - kept/web.log
expect_exit 0 "$PROGRAM" --keep-users=700003 by_admin --keep-users 700001 --maps kernel --out kept_too
diff -r kept kept_too

expect_exit 2 "$PROGRAM" --maps kernel --out refused --keep-users 700001 --keep-users 700003,admin by_admin
expect_text err '"700003,admin"'
test ! -e refused

# An output that is the input is left alone.
expect_exit 3 "$PROGRAM" --maps maps --out views views/web.log
diff -r views piped

expect_exit 2 "$PROGRAM" --maps missing --out refused in
expect_text err 'such file or'

# A folder in place of the input leaves nothing in the way of the next run.
expect_exit 2 "$PROGRAM" --maps maps --out again maps
expect_text err "it's a folder"
expect_exit 0 "$PROGRAM" --maps maps --out again in

# FILE is either rewritten in full, or refused before anything is created.
ln -s in link_to_file
ln -s maps link_to_folder
ln -s missing dangling
ln -s loop loop
mkfifo pipe
timeout 60 cp in pipe &
for file in link_to_file pipe /dev/stdin /dev/fd/0; do
  rm -rf whole
  cat in | expect_exit 0 "$PROGRAM" --maps maps --out whole "$file"
  diff -r views whole
done
for file in missing in/below dangling loop . maps/ link_to_folder /dev/fd/3; do
  expect_exit 2 "$PROGRAM" --maps maps --out refused "$file" 3< maps
  test ! -e refused || { echo "$file: it left $(ls refused)"; exit 1; }
done

echo '1001 0 1' >> maps/db.map
expect_exit 2 "$PROGRAM" --maps maps --out refused in
expect_text err 'db.map: the ranges 1000 0 1 and 1001 0 1 overlap in their outside IDs'
test ! -e refused

# A map may be a link within its folder, as in a Kubernetes volume, but it can't be a pipe.
mkdir -p linked/..data
cp maps/web.map linked/..data
ln -s ..data/web.map linked/web.map
expect_exit 0 "$PROGRAM" --maps linked --out by_link in
diff views/web.log by_link/web.log

mkfifo linked/piped.map
expect_exit 2 timeout 20 "$PROGRAM" --maps linked --out refused in
expect_text err "piped.map: it isn't a regular file"
test ! -e refused

# Running out of descriptors leaves no empty streams in the way of the next run.
mkdir many
for n in $(seq 300); do echo "0 $n 1" > "many/$n.map"; done
(ulimit -n 128; expect_exit 3 "$PROGRAM" --maps many --out crowded in)
expect_text err 'too many files are open'
test -z "$(ls crowded)"

expect_exit 0 "$PROGRAM" --help
expect_text out usage
