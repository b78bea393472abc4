# Audit Record ID Rewriter

Streams Linux audit records, and writes a copy for each viewer namespace with the user and group fields in that viewer's IDs. A Python library, python/idmap.py, loads the ID maps and answers the lookups. It runs in a sandbox, and is restarted if it crashes.

## Running it
Build it with `stet build`, which needs Python 3.11 or later and a C compiler. That writes tmp/main, which needs the folder tmp/main.foreign beside it.

    tmp/main --maps DIR --out DIR [--keep-users LIST] [FILE]

It reads FILE, or else standard input, and writes each record as soon as it arrives. For each viewer in the maps folder, it creates NAMESPACE.log in the output folder.

The usual way is to give it the kernel's two maps for each container, unchanged. Copy them on the host, where $PID is any process in the container:

    mkdir -p tmp/maps
    cat /proc/$PID/uid_map > tmp/maps/web.uid_map
    cat /proc/$PID/gid_map > tmp/maps/web.gid_map

If those hold `0 100000 65536` and `0 200000 65536`, then

    echo 'type=SYSCALL auid=4294967295 uid=100033 gid=200033 egid=0' | tmp/main --maps tmp/maps --out tmp/views
    cat tmp/views/web.log

prints

    type=SYSCALL auid=4294967295 uid=33 gid=33 egid=65534 orig_egid=0

A map has a range on each line, and `#` starts a comment.

| File | Translates | Each line is | A record's ID is looked up in |
|-|-|-|-|
| NAMESPACE.uid_map | user fields | `CONTAINER HOST COUNT` | the second column |
| NAMESPACE.gid_map | group fields | `CONTAINER HOST COUNT` | the second column |
| NAMESPACE.map | user fields | `INSIDE OUTSIDE COUNT` | the first column |

A viewer has one user map, a `.uid_map` or a `.map`, and may have a `.gid_map` beside either. Without one, its group fields stay as they are. Don't name the kernel's file `.map`, since it would point the wrong way.

| The ID | Becomes |
|-|-|
| is the unset login ID, 4294967295 | itself |
| is covered by a range | CONTAINER plus its offset from HOST, or OUTSIDE plus its offset from INSIDE |
| isn't covered, but is a user's that `--keep-users` lists, and no range shows another user as that number | itself |
| is any other | 65534, followed by the original in a field such as `orig_uid` or `orig_gid` |

Use `--keep-users` for accounts that everyone knows by one number, and that the maps don't list. With the maps above,

    echo 'type=SYSCALL auid=700001 uid=100033 euid=700002 gid=700001' | tmp/main --maps tmp/maps --out tmp/kept --keep-users 700001,700003
    cat tmp/kept/web.log

prints

    type=SYSCALL auid=700001 uid=33 euid=65534 orig_euid=700002 gid=65534 orig_gid=700001

LIST is decimal numbers from 0 to 4294967294, with commas between them and no spaces. If the option is repeated, the lists add up. A viewer's own map comes first, so that two users never read alike. Here, listing 33 would change nothing for web, where `uid=33` already means the host's 100033, and nor would listing 100033.

| Exit code | Meaning |
|-|-|
| 0 | Every record was rewritten. |
| 1 | Every record was written, but some user field held something other than an ID, or the input didn't end with a newline, so its last record may be cut off. Group fields count too, if any viewer has a `.gid_map`. |
| 2 | An option or a map was refused, a namespace had two user maps or only a group map, the input couldn't be read, or the library couldn't start. |
| 3 | An output already exists or couldn't be written, or there are too many viewers for the limit on open files. |
| 4 | The library kept crashing, misread the maps or gave a wrong answer. |
| 101 | The library crashed while the maps were first loaded or as it shut down, or the process that restarts it was killed. An internal error ends this way too. |

If a run stops partway with 2, 3 or 4, each stream holds the first records of the input, whole and rightly rewritten, unless FILE was overwritten meanwhile. Some streams may have got further than others. A stream can only end in part of a record if the input does, the command is killed or loses power, or the disk refuses both a write and cutting it off again.

It reads audit text, with or without grep's prefixes, and guesses no further:
- `id` stays the host's in a record with no type, such as a journal line, with nothing to mark it.
- Compressed logs and JSON aren't understood. They're read as if they were audit text, so the host's IDs get through. Unpack or convert them first.

NOTES.md lists the user and group fields, and the smaller rules.

## How sure it is
**Checked on every call.** Nothing is proved about the Python. The command reads the map files itself as well, and checks the library's ranges and each of its answers against them and the kept users. A wrong answer is never used. It's proved that:
- An answer passes exactly when it follows the table of IDs above.
- Only one answer passes for an ID, so a restarted library can't give a different one.
- No two IDs that one map covers or keeps are shown as the same ID, and none as the unset ID. One may be shown as 65534, though (see NOTES.md).

**Proved of the streams** (src/expected.stet defines their text):
- If a run exits with 0 or 1, each viewer's file has been given every record, once and in order, however the input arrives. No record is split in two or merged with another.
- Nothing changes but the user fields and, for a viewer with a group map, the group fields. Each ID in them follows the table of IDs, by that viewer's own user map or group map. No field is both a user's and a group's.
- A field is rewritten only if its whole name is one that NOTES.md lists. A word such as `uid=7`, or `gid=7` with a group map, is always rewritten unless it's inside a double-quoted value. `id` also needs a type before it, written as NOTES.md says and of a kind that it lists.
- `--keep-users` changes only the user fields that hold a listed ID which is on neither side of the viewer's map. Each of those shows its own number.
- If a run exits with 0, no stream has been given part of a line.
- If a run stops early with an error, each file has been given its first records, whole and right. If a write fails, the command asks for the file to be cut back to those. This doesn't cover a run that's killed or exits with 101.

**Proved of the maps and options:**
- There's a viewer for each user map in the folder. It's translated by just the ranges in its own files, and the users that it keeps.
- The command's own reading accepts a map exactly when it has nothing but valid ranges, comments and blank lines, and no two ranges overlap on either side.
- A LIST is accepted exactly when it's as described above, and the listed IDs are just the numbers in the lists.
- No output is created if a map or a LIST is refused, or if a namespace has two user maps, or a group map and no user map.
- No file is removed, except those that the run has just created, when it can't create the rest.

**What the proofs leave out:**
- They don't say that a run succeeds.
- They take it that nobody else changes the input or the outputs. Records that are added to FILE during a run are left out, and overwriting FILE can repeat, drop or garble records. The exit code can still be 0.
- They don't say that the listed fields (src/syntax.stet) are the only ones that hold an ID. Any other, such as `cap_frootid` or the `id` of a `GRP_CHAUTHTOK` record, keeps the host's number.
- A last line with no newline is rewritten as if it were whole. If it was cut off in the middle of an ID, it can name the wrong user, so heed exit code 1.

**Only tested:**
- That the library accepts valid maps and gives answers that pass, so that a good run does succeed. test/maps.py has it read generated map files.
- Carrying on after a crash. test/crashes.py kills the real library between calls and during one, after changing and deleting the map files. test/library_bugs.py gives it bugs that crash it or make it wrong. test/slow_restart.py pauses it at each stage of a restart, and has it reload 300 viewers with 18,000 kept users. test/open_files.py kills it with every number of viewers up to a limit on open files.
- That a map which isn't a regular file, or a FILE that's a folder, is refused before anything is created.
- Which exit code and message each problem gets, including 1 as against 0 and the count of fields in its message.
- Reading the command line, including that each use of `--keep-users` gives one list.
- That a record's type means the same by number as by name.
- That a record is written as soon as it arrives, and that the files survive a power cut after exit code 0.
- That a viewer's files are named as above, and which ending goes with which kind of map.
- That an output is never replaced, and that only its owner can read it.
