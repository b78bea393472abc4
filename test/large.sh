#!/bin/sh
# Runs many records through a large map, and then one very long record, and compares with awk.
set -eu

# The map covers the even IDs below 200,000, in reverse order.
mkdir maps
awk 'BEGIN { for (n = 0; n < 100000; n++) print 2 * n, 900000 - n, 1 }' > maps/large.map
awk 'BEGIN {
  for (id = 0; id < 300000; id++) {
    start = "type=SYSCALL msg=audit(1700000000.123:" id "): auid=4294967295 uid="
    shown = (id % 2 == 0 && id < 200000) ? 900000 - id / 2 : "65534 orig_uid=" id
    print start id " gid=0 comm=\"cat\"" > "records"
    print start shown " gid=0 comm=\"cat\"" > "expected"
  }
}'

cat records | "$PROGRAM" --maps maps --out many
cmp expected many/large.log

# It has no newline at its end, so it may be cut off.
code=0
tr '\n' ' ' < records | "$PROGRAM" --maps maps --out long 2> err || code=$?
test "$code" = 1
grep -q 'cut off' err
tr '\n' ' ' < expected | cmp - long/large.log

# Every third ID is listed, in ten lists. Those that the map covers stay mapped.
lists=$(for n in $(seq 0 30000 270000); do echo "--keep-users=$(seq -s , "$n" 3 $((n + 29999)))"; done)
"$PROGRAM" --maps maps --out kept $lists records
awk '{ split($5, original, "=") }
  original[1] == "orig_uid" && original[2] % 3 == 0 { sub(/65534 orig_uid=/, "") }
  { print }' expected | cmp - kept/large.log

# The same IDs as groups, with the same map in the kernel's order, beside the viewer that has none.
awk '{ print $2, $1, $3 }' maps/large.map > maps/groups.gid_map
echo '0 0 4294967295' > maps/groups.uid_map
as_groups() { sed 's/ gid=0//; s/ uid=/ gid=/; s/ orig_uid=/ orig_gid=/' "$1"; }
as_groups records | "$PROGRAM" --maps maps --out groups
as_groups expected | cmp - groups/groups.log
as_groups records | cmp - groups/large.log
