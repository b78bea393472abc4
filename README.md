# Audit Record ID Rewriter

Streams Linux audit records, and writes a copy for each viewer namespace with the user and group fields in that viewer's IDs. A Python library, python/idmap.py, loads the ID maps and answers the lookups. It runs in a sandbox, and is restarted if it crashes.

## Running it
Build it with `stet build`, which needs Python 3.11 or later and a C compiler. That writes tmp/main, which needs the folder tmp/main.foreign beside it.

    tmp/main --maps DIR --out DIR [--keep-users LIST] [FILE]

It reads FILE, or else standard input, and writes each record as soon as it arrives. For each viewer in the maps folder, it creates NAMESPACE.log in the output folder.

The usual way is to give it the kernel's two maps for each container, unchanged. Copy them on the host, where $PID is any process in the container:

    mkdir -p tmp/maps
    cat /proc/$PID/uid_map > tmp/maps/web.uid_map
    cat /proc/$PID/gid_map > tmp/maps/web.gid_map

If those hold `0 100000 65536` and `0 200000 65536`, then

    echo 'type=SYSCALL auid=4294967295 uid=100033 gid=200033 egid=0' | tmp/main --maps tmp/maps --out tmp/views
    cat tmp/views/web.log

prints

    type=SYSCALL auid=4294967295 uid=33 gid=33 egid=65534 orig_egid=0

A map has a range on each line, and `#` starts a comment.

| File | Translates | Each line is | A record's ID is looked up in |
|-|-|-|-|
| NAMESPACE.uid_map | user fields | `CONTAINER HOST COUNT` | the second column |
| NAMESPACE.gid_map | group fields | `CONTAINER HOST COUNT` | the second column |
| NAMESPACE.map | user fields | `INSIDE OUTSIDE COUNT` | the first column |

A viewer has one user map, a `.uid_map` or a `.map`, and may have a `.gid_map` beside either. Without one, its group fields stay as they are. Don't name the kernel's file `.map`, since it would point the wrong way.

| The ID | Becomes |
|-|-|
| is the unset login ID, 4294967295 | itself |
| is covered by a range | CONTAINER plus its offset from HOST, or OUTSIDE plus its offset from INSIDE |
| isn't covered, but is a user's that `--keep-users` lists, and no range shows another user as that number | itself |
| is any other | 65534, followed by the original in a field such as `orig_uid` or `orig_gid` |

Use `--keep-users` for accounts that everyone knows by one number, and that the maps don't list. With the maps above,

    echo 'type=SYSCALL auid=700001 uid=100033 euid=700002 gid=700001' | tmp/main --maps tmp/maps --out tmp/kept --keep-users 700001,700003
    cat tmp/kept/web.log

prints

    type=SYSCALL auid=700001 uid=33 euid=65534 orig_euid=700002 gid=65534 orig_gid=700001

LIST is decimal numbers from 0 to 4294967294, with commas between them and no spaces. If the option is repeated, the lists add up. A viewer's own map comes first, so that two users never read alike. Here, listing 33 would change nothing for web, where `uid=33` already means the host's 100033, and nor would listing 100033.

| Exit code | Meaning |
|-|-|
| 0 | Every record was rewritten. |
| 1 | Every record was written, but some user field held something other than an ID. Group fields count too, if any viewer has a `.gid_map`. |
| 2 | An option or a map was refused, a namespace had two user maps or only a group map, the input couldn't be read, or the library couldn't start. |
| 3 | An output already exists, or couldn't be written. |
| 4 | The library kept crashing, misread the maps or gave a wrong answer. |
| 101 | The library crashed while the maps were first loaded or as it shut down, or the process that restarts it was killed. An internal error ends this way too. |

If a run stops partway with 2, 3 or 4, each stream holds the first records of the input, whole and rightly rewritten. Some streams may have got further than others. A stream can only end in part of a record if the input does, the command is killed or loses power, or the disk refuses both a write and cutting it off again.

NOTES.md lists the user and group fields, and the smaller rules.

## How sure it is
**Checked on every call.** Nothing is proved about the Python. The command reads the map files itself as well, and checks the library's ranges and each of its answers against them. For each user that a viewer keeps, it adds a range of one ID to that viewer's user map. A wrong answer is never used. It's proved that:
- An answer passes exactly when it follows the table above.
- Only one answer passes for an ID, so a restarted library can't give a different one.
- No two IDs that one map covers or keeps are shown as the same ID, and none as the unset ID. One may be shown as 65534, though (see NOTES.md).

**Proved.** If the command accepts its options and exits with 0 or 1, each viewer's file has been given the whole input, with every record once and in order, and with nothing changed but the user fields and, if it has a group map, the group fields. User fields follow the table above by that viewer's user map, and group fields by its group map, whatever maps the others have. That holds however the input arrives. src/expected.stet defines that text, and src/syntax.stet defines the fields. It's also proved that:
- There's a viewer for each user map that the folder lists, and it has just the ranges in that file, read in that file's direction, and those for the users that it keeps. It has a group map exactly when the folder lists one of its name, with the ranges in that.
- `--keep-users` changes how a value is shown only if it's in a user field, and is a listed ID that the viewer's map has on neither side. Every such ID is shown as its own number.
- A LIST is accepted exactly when it's as described above, and the listed IDs are just the numbers in the lists. No output is created unless every list is accepted.
- No output is created if a namespace has two user maps, or a group map and no user map.
- The command's own reading accepts a map exactly when it has nothing but ranges, comments and blank lines, and no two ranges overlap on either side. No output is created until every map has been accepted.
- A field's ID is the number that its digits spell, and the library is asked about every such ID that's to be translated.
- A word such as `uid=7` is always rewritten unless it's inside a double-quoted value, and so is one such as `gid=7` for a viewer with a group map. A word with any other name never is, and no field is both a user's and a group's. For `id`, the proof only shows that the code follows the lists of record types in src/syntax.stet. That their names and numbers agree is only tested.
- No record is split in two or merged with another.
- No file is removed, except those that the run has just created, when it can't create the rest.
- If the run stops early with an error, and isn't killed and doesn't panic, each file has been given the first of its records, whole and right. If a write itself fails, the command asks for the file to be cut back to just those.

The proofs stop at the calls that read and write files. They take it that the input's bytes don't change as they're read, and that nobody else writes to the outputs. They don't say that a run succeeds.

**Only tested:**
- That the library accepts valid maps and gives answers that pass, so that a good run does succeed. test/maps.py has it read generated map files.
- Carrying on after a crash. test/crash.sh kills the real library between calls and during one, after changing and deleting the map files. test/faults.sh gives it bugs that crash it or make it wrong.
- That a map which isn't a regular file, or a FILE that's a folder, is refused before anything is created.
- Which exit code and message each problem gets, including 1 as against 0 and the count of fields in its message.
- That each use of `--keep-users` on the command line gives one list.
- That a record is written as soon as it arrives, and that the files survive a power cut after exit code 0.
- That a viewer's files are named as above, and which ending goes with which kind of map, since the claims use the code's own definitions of those names.
- That an output is never replaced, and that only its owner can read it.
