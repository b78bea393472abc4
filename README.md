# Audit Record ID Rewriter

This command is for security teams who read Linux audit logs from hosts that run containers. A container with its own user namespace has its own numbers for users and groups, but the audit log only has the host's. So the user that a container knows as 33 may be logged as 100033.

The command reads the host's log, and writes a copy for each *viewer*, which is a container or any other namespace that you have an ID map for. That copy is the viewer's *stream*, and it shows users and groups by the viewer's own numbers.

## Running it
Build it with `stet build`, which needs Python 3.11 or later and a C compiler. That writes tmp/main, which needs the folder tmp/main.foreign beside it.

This example makes maps for a container named web, whose users start at the host's 100000 and whose groups start at 200000. It then rewrites one record.

    mkdir -p tmp/maps
    echo '0 100000 65536' > tmp/maps/web.uid_map
    echo '0 200000 65536' > tmp/maps/web.gid_map
    echo 'type=SYSCALL auid=4294967295 uid=100033 gid=200033 egid=0' | tmp/main --maps tmp/maps --out tmp/views
    cat tmp/views/web.log

It prints:

    type=SYSCALL auid=4294967295 uid=33 gid=33 egid=65534 orig_egid=0

The user and the group are now the container's 33. The container has no number for the host's group 0, so that's shown as the overflow ID, 65534, with the original beside it. `auid=4294967295` means that nobody had logged in, and is never changed.

For a real container, copy the kernel's two maps unchanged. Do this on the host, where $PID is any process in the container:

    mkdir -p tmp/real_maps
    cat /proc/$PID/uid_map > tmp/real_maps/web.uid_map
    cat /proc/$PID/gid_map > tmp/real_maps/web.gid_map
    tmp/main --maps tmp/real_maps --out tmp/real_views /var/log/audit/audit.log

The whole command line is:

    tmp/main --maps DIR --out DIR [--keep-users LIST] [FILE]

It reads FILE, or else standard input, and writes each record as soon as it arrives. For each viewer in the maps folder, it creates NAMESPACE.log in the output folder, which only its owner can read. It never replaces or adds to a stream that's already there, so give each run a new output folder.

### Maps
A map has a range of IDs on each line, and `#` starts a comment.

| File | Translates | Each line is | A record's ID is looked up in |
|-|-|-|-|
| NAMESPACE.uid_map | user fields | `CONTAINER HOST COUNT` | the second column |
| NAMESPACE.gid_map | group fields | `CONTAINER HOST COUNT` | the second column |
| NAMESPACE.map | user fields | `INSIDE OUTSIDE COUNT` | the first column |

A viewer has one user map, a `.uid_map` or a `.map`, and may have a `.gid_map` beside either. Without one, its group fields stay as they are. Don't name the kernel's file `.map`, since it would point the wrong way.

| The ID | Becomes |
|-|-|
| is the unset login ID, 4294967295 | itself |
| is covered by a range | CONTAINER plus its offset from HOST, or OUTSIDE plus its offset from INSIDE |
| isn't covered, but is a user's that `--keep-users` lists, and no range shows another user as that number | itself |
| is any other | 65534, followed by the original in a field such as `orig_uid` or `orig_gid` |

NOTES.md lists the user and group fields, and the smaller rules.

### Keeping some users' numbers
Use `--keep-users` for accounts that everyone knows by one number, and that the maps don't list. This uses the first example's maps:

    echo 'type=SYSCALL auid=700001 uid=100033 euid=700002 gid=700001' | tmp/main --maps tmp/maps --out tmp/kept --keep-users 700001,700003
    cat tmp/kept/web.log

It prints:

    type=SYSCALL auid=700001 uid=33 euid=65534 orig_euid=700002 gid=65534 orig_gid=700001

LIST is decimal numbers from 0 to 4294967294, with commas between them and no spaces. If the option is repeated, the lists add up. A viewer's own map comes first, so that two users never read alike. Here, listing 33 would change nothing for web, where `uid=33` already means the host's 100033, and nor would listing 100033.

### Exit codes
A Python library, python/idmap.py, loads the maps and looks up the IDs. It runs in a sandbox, and is restarted if it crashes. Some of the exit codes are about it.

| Exit code | Meaning |
|-|-|
| 0 | Every record was rewritten. |
| 1 | Every record was written, but some user field held something other than an ID, or the input didn't end with a newline, so its last record may be cut off. Group fields count too, if any viewer has a `.gid_map`. |
| 2 | An option or a map was refused, a namespace had two user maps or only a group map, the input couldn't be read, or the library couldn't start. |
| 3 | An output already exists or couldn't be written, or there are too many viewers for the limit on open files. |
| 4 | The library kept crashing, misread the maps or gave a wrong answer. |
| 101 | The library crashed while the maps were first loaded or as it shut down, or the process that restarts it was killed. An internal error ends this way too. |

If a run stops partway with 2, 3 or 4, each stream holds the first records of the input, whole and rightly rewritten, unless FILE was overwritten meanwhile. Some streams may have got further than others. A stream can only end in part of a record if the input does, the command is killed or loses power, or the disk refuses both a write and cutting it off again.

## Limits
The command reads audit text, with or without grep's prefixes, and guesses no further.
- Some IDs stay the host's, with nothing to mark them. They're those in fields that NOTES.md doesn't list, such as `cap_frootid`, `frootid` and the `id` of a `GRP_CHAUTHTOK` record, and `id` in a record with no type, such as a journal line.
- Compressed logs and JSON are read as if they were audit text, so the host's IDs get through. Unpack or convert them first.
- A last line with no newline is rewritten as if it were whole. If it was cut off in the middle of an ID, it can name the wrong user, so heed exit code 1.

Leave the input, the streams and the program alone during a run.
- FILE is only read up to the size that it had at the start, so pipe in a log that's still growing. Overwriting FILE can repeat, drop or garble records, even with exit code 0. Emptying it stops the run with 2 and the message "it's busy".
- If a stream is removed, that viewer's records are lost, and the run only exits with 3 once the input ends.
- Rebuilding after a change to the Python spoils tmp/main.foreign for a run in progress, so the library's next crash ends that run with 4.

There are four smaller limits.
- Starting up takes time and memory in proportion to the viewers times the kept users. 300 viewers and 10,000 kept users take about 10 seconds and 1 GB.
- A second `--maps` or `--out` replaces the first, with no warning.
- A maps folder whose own name isn't UTF-8 is refused as missing.
- A record with a million zeros before its type's number and thousands of `id` fields can take half a minute, though no real log has one.

## What is proved, and what is only tested
`stet prove` checks the proofs, which cover every input. `stet test --scripts` runs the tests. Those of the whole command are in src/command/, and those of the built program are in test/.

### The library is checked on every call
Nothing is proved about the Python. The command reads the map files for itself as well, and checks the library's reading and each of its answers before it uses them. It's proved that an answer passes exactly when it follows the table of IDs above, and that only one answer does for each ID. So a wrong answer is never written, and a library that has been restarted can't change how a record reads.

### What is proved
**Every viewer gets every record.** If a run exits with 0 or 1, each stream has been given all of the records, once and in order, however the input arrives. No record is split in two or merged with another. With exit code 0, no stream has been given part of a line. If a run stops early with an error, each stream has been given its first records, whole and right, and after a failed write the command asks for the file to be cut back to those.

**Only IDs change, and each by the right map.** The user fields follow the table of IDs by the viewer's own user map. The group fields follow it by the viewer's group map, if it has one, and no field is both a user's and a group's. A field is only rewritten if its whole name is one that NOTES.md lists. A word such as `uid=7`, or `gid=7` with a group map, is never missed unless it's inside a double-quoted value. `id` also needs a type before it, as NOTES.md describes.

**Mapped users and groups stay distinct.** No two IDs that one map covers or keeps are shown as the same number, and none is shown as the unset ID. One of them may be shown as 65534, though, as the unmapped ones are. `--keep-users` changes only the user fields that hold a listed ID which is on neither side of the viewer's map, and each of those shows its own number.

**The maps and lists are read as they're written.** There's a viewer for each user map in the folder, and it has just the ranges in its own files and the users that it keeps. The command's own reading accepts a map exactly when it has nothing but valid ranges, comments and blank lines, and no two ranges overlap on either side. A LIST is accepted exactly when it's as described above, and the listed users are just the numbers in the lists.

**A bad map or list creates no stream.** Nor does a namespace with two user maps, or with only a group map. The command removes no file, except the streams that it has just created when it can't create the rest.

The proofs don't say that a run succeeds, or that the fields in NOTES.md are the only ones that hold an ID. They take it that nobody else changes the input or the streams, and they don't cover a run that's killed or exits with 101.

### What is only tested
Only tests show that a good run succeeds, which needs the library to accept valid maps and give right answers. test/maps.py has it read generated map files.

Carrying on after a crash is only tested too. test/crashes.py kills the real library between calls and during one, after changing and deleting the map files. test/library_bugs.py gives it bugs that crash it or make it wrong. test/slow_restart.py makes it slow to restart, and test/open_files.py kills it with every number of viewers up to a limit on open files.

So are these smaller things:
- The command line is read rightly, and each use of `--keep-users` gives one list.
- Each problem gets the right message and exit code, including 1 as against 0 and the count of fields in its message.
- A viewer's files are named as above, and each ending goes with the right kind of map.
- A map that isn't a regular file, or a FILE that's a folder, is refused before anything is created.
- A record's type means the same by number as by name.
- A record is written as soon as it arrives, and the streams survive a power cut after exit code 0.
- A stream is never replaced, and only its owner can read it.
