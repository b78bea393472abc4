# Audit Record ID Rewriter

Streams Linux audit records, and writes a copy for each viewer namespace with the user fields in that viewer's IDs. A Python library, python/idmap.py, loads the ID maps and answers the lookups. It runs in a sandbox, and is restarted if it crashes.

## Running it
Build it with `stet build`, which needs Python 3.11 or later and a C compiler. That writes tmp/main, which needs the folder tmp/main.foreign beside it.

    tmp/main --maps DIR --out DIR [FILE]

It reads FILE, or else standard input, and writes each record as soon as it arrives. For each NAMESPACE.map in the maps folder, it creates NAMESPACE.log in the output folder.

A map has a range on each line, as `INSIDE OUTSIDE COUNT`, and `#` starts a comment. A record's ID is looked up among the inside IDs. (Before you use a kernel's `uid_map`, read the first question in NOTES.md.)

| The ID | Becomes |
|-|-|
| is the unset login ID, 4294967295 | itself |
| is covered by a range | OUTSIDE plus its offset from INSIDE |
| isn't covered | 65534, followed by the original in a field such as `orig_uid` |

For example:

    mkdir -p tmp/maps
    echo '0 100000 65536' > tmp/maps/web.map
    echo '1000 0 1' > tmp/maps/db.map
    echo 'type=SYSCALL auid=4294967295 uid=1000 euid=0' | tmp/main --maps tmp/maps --out tmp/views
    cat tmp/views/web.log tmp/views/db.log

prints

    type=SYSCALL auid=4294967295 uid=101000 euid=100000
    type=SYSCALL auid=4294967295 uid=0 euid=65534 orig_euid=0

| Exit code | Meaning |
|-|-|
| 0 | Every record was rewritten. |
| 1 | Every record was written, but some user field held something other than an ID. |
| 2 | An option or a map was refused, or the input couldn't be read. |
| 3 | An output already exists, or couldn't be written. |
| 4 | The library kept crashing, or gave a wrong answer. |
| 101 | The library crashed while the maps were first loaded. Nothing was written. |

After exit code 4, each stream holds the first records of the input, whole and rightly rewritten. Some streams may have got further than others.

NOTES.md lists the user fields and the smaller rules.

## How sure it is
**Checked on every call.** Nothing is proved about the Python. Its maps and its answers are checked as they come back, and a wrong one is never used. It's proved that:
- No map that passes has ranges that overlap, on either side.
- An answer passes exactly when it follows the table above, for the ranges that were loaded.
- Only one answer passes for an ID, so a restarted library can't give a different one.
- No two IDs are mapped to the same ID, and none to the unset ID.

**Proved.** Rewriting keeps all of the text around the user fields that were found, in order. It gives each of those fields the answer for the ID that was read from it: the same text if that's unset, the new ID if it's mapped, and otherwise 65534 and the original.

**Only tested:**
- Reading the map files, and that the library accepts valid maps and gives answers that pass.
- Finding the user fields, and reading their numbers.
- Splitting the input into records, and writing each viewer's version to that viewer's file.
- Carrying on after a crash. test/crash.sh kills the real library between calls and during one, after changing and deleting the map files.
