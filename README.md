# Audit Record ID Rewriter

Streams Linux audit records, and writes a copy for each viewer namespace with the user fields in that viewer's IDs. A Python library, python/idmap.py, loads the ID maps and answers the lookups. It runs in a sandbox, and is restarted if it crashes.

## Running it
Build it with `stet build`, which needs Python 3.11 or later and a C compiler. That writes tmp/main, which needs the folder tmp/main.foreign beside it.

    tmp/main --maps DIR --out DIR [FILE]

It reads FILE, or else standard input, and writes each record as soon as it arrives. For each NAMESPACE.map in the maps folder, it creates NAMESPACE.log in the output folder.

A map has a range on each line, as `INSIDE OUTSIDE COUNT`, and `#` starts a comment. A record's ID is looked up among the inside IDs. (Before you use a kernel's `uid_map`, read the first question in NOTES.md.)

| The ID | Becomes |
|-|-|
| is the unset login ID, 4294967295 | itself |
| is covered by a range | OUTSIDE plus its offset from INSIDE |
| isn't covered | 65534, followed by the original in a field such as `orig_uid` |

For example:

    mkdir -p tmp/maps
    echo '0 100000 65536' > tmp/maps/web.map
    echo '1000 0 1' > tmp/maps/db.map
    echo 'type=SYSCALL auid=4294967295 uid=1000 euid=0' | tmp/main --maps tmp/maps --out tmp/views
    cat tmp/views/web.log tmp/views/db.log

prints

    type=SYSCALL auid=4294967295 uid=101000 euid=100000
    type=SYSCALL auid=4294967295 uid=0 euid=65534 orig_euid=0

| Exit code | Meaning |
|-|-|
| 0 | Every record was rewritten. |
| 1 | Every record was written, but some user field held something other than an ID. |
| 2 | An option or a map was refused, the input couldn't be read, or the library couldn't start. |
| 3 | An output already exists, or couldn't be written. |
| 4 | The library kept crashing, misread the maps or gave a wrong answer. |
| 101 | The library crashed while the maps were first loaded or as it shut down, or the process that restarts it was killed. An internal error ends this way too. |

If a run stops partway with 2, 3 or 4, each stream holds the first records of the input, whole and rightly rewritten. Some streams may have got further than others. A stream can only end in part of a record if the input does, the command is killed or loses power, or the disk refuses both a write and cutting it off again.

NOTES.md lists the user fields and the smaller rules.

## How sure it is
**Checked on every call.** Nothing is proved about the Python. The command reads the map files itself as well, and checks the library's ranges and each of its answers against them. A wrong one is never used. It's proved that:
- An answer passes exactly when it follows the table above.
- Only one answer passes for an ID, so a restarted library can't give a different one.
- No two IDs that ranges cover are mapped to the same ID, and none to the unset ID. A range may map one to 65534, though (see NOTES.md).

**Proved.** If the command accepts its options and exits with 0 or 1, each viewer's file has been given the whole input, with every record once and in order, and with nothing changed but the user fields, which follow the table above for that viewer's map. That holds however the input arrives. src/expected.stet defines that text, and src/syntax.stet defines a user field. It's also proved that:
- There's a viewer for each NAMESPACE.map that the folder lists, and it has just the ranges in that file.
- The command's own reading accepts a map exactly when it has nothing but ranges, comments and blank lines, and no two ranges overlap on either side. No output is created until every map has been accepted.
- A field's ID is the number that its digits spell, and the library is asked about every such ID.
- A word such as `uid=7` is always rewritten unless it's inside a double-quoted value, and a word with any other name never is. For `id`, the proof only shows that the code follows the list of record types in src/syntax.stet. That their names and numbers agree is only tested.
- No record is split in two or merged with another.
- No file is removed, except those that the run has just created, when it can't create the rest.
- If the run stops early with an error, and isn't killed and doesn't panic, each file has been given the first of its records, whole and right. If a write itself fails, the command asks for the file to be cut back to just those.

The proofs stop at the calls that read and write files. They take it that the input's bytes don't change as they're read, and that nobody else writes to the outputs. They don't say that a run succeeds.

**Only tested:**
- That the library accepts valid maps and gives answers that pass, so that a good run does succeed. test/maps.py has it read generated map files.
- Carrying on after a crash. test/crash.sh kills the real library between calls and during one, after changing and deleting the map files. test/faults.sh gives it bugs that crash it or make it wrong.
- That a map which isn't a regular file, or a FILE that's a folder, is refused before anything is created.
- Which exit code and message each problem gets, including 1 as against 0.
- That a record is written as soon as it arrives, and that the files survive a power cut after exit code 0.
- That a viewer's files are named NAMESPACE.map and NAMESPACE.log, since the claims use the code's own two functions for those names.
- That an output is never replaced, and that only its owner can read it.
