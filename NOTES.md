# Notes

## Open questions
- **Which way does a map point?** SPEC.md says that a covered ID becomes the range's *outside* start plus its offset, so a record's ID is looked up among the inside IDs, and `0 100000 65536` turns 0 into 100000. The kernel's own `uid_map` calls the host's IDs the outside ones. So to show a host's records as a container sees them, that file's first two columns have to be swapped. The program follows SPEC.md.
- **Are group IDs "user fields"?** They're taken not to be, since a namespace has a separate map for groups. `gid`, `egid` and the like stay as they are.
- **Are `cap_frootid` and `frootid` user fields?** They hold the ID of a namespace's root, in records about file capabilities. They're taken not to be, so they show the host's ID. The other way round, `id` in a `USER_*` record is always taken for a user's, even after `op=adding group`.
- **May a range map an ID to 65534, and may the input have `orig_` fields?** Both are allowed, since an ordinary map such as `0 0 65536` does the first. So where 1000 maps to 65534, an input of `uid=1000 orig_uid=0` reads just like an unmapped user 0. The alternative is to rename the input's own `orig_` fields.
- **Should a library that hangs be given up on?** SPEC.md gives no time limit, so it's waited for, and every stream stalls with no message. Killing the Python process gets the run going again. The alternative is a limit, and then exit code 4.
- **Must a crash during the very first load be survived?** It ends the run with 101, before any input is read or output created, so it's safe to run again. `reopen` can't retry that load, so the alternative is to reload the maps without it.
- **Is a last line with no newline a record?** It's taken to be. So if a log is cut off in the middle of `uid=1000`, that's rewritten as `uid=10`. The alternative is to leave the line out and report it.
- **Can an ID be written as `uid='5'` or `uid=(5)`?** It's taken not to be, since those marks end a value. Such a field reads as empty, and the 5 is left alone. The alternative is to make it the overflow ID, as with `uid="5"`.

## Rules that must always hold
1. The unset login ID is never changed.
2. An ID that a range covers is shown as that range's outside start plus its offset, so two users are never shown as the same mapped ID.
3. An ID that no range covers is shown as the overflow ID, and I can still read the original in the record.
4. A map with overlapping ranges is refused before anything is written.
5. A crash of the library changes nothing in what I read, even if a map file has changed since the run began.
6. Every viewer gets every record, once and in order, with nothing changed but its user fields.

## Other rules
- Ranges overlap if they share an inside ID or an outside ID. Ranges that only touch are fine.
- A map is also refused if a line isn't three numbers, or a range is empty or includes the unset ID on either side.
- A map with no ranges is valid, and covers nothing.
- A record is one line of Linux audit text. It needn't be UTF-8.
- The user fields are `uid`, `auid`, `euid`, `suid`, `fsuid`, `old-auid`, `sauid`, `ouid`, `oauid`, `iuid`, `inode_uid` and `obj_uid`. So is `id`, in records of the types `USER_*`, `ADD_USER`, `DEL_USER`, `CHUSER_ID`, `ACCT_LOCK` and `ACCT_UNLOCK`, whether the type is given by name or by number, as in the kernel's `type=1112`.
- Fields inside `msg='…'` are rewritten. Text inside a double-quoted value isn't, and nor are names such as auditd's `UID="root"`.
- A double quote that starts a value is closed by the next one in the record. If there's no other, or the next looks like the start of another value, as in `comm="a uid=5 exe="/bin/ls"`, it's an ordinary character, and the fields after it are rewritten.
- A user field that holds `-1`, `unset`, `?` or nothing names nobody, and is left alone. Any other value that isn't a 32-bit decimal number becomes the overflow ID, with its original kept. The run carries on, so that one bad record can't stop the stream, and ends with exit code 1.
- The original is the `orig_` field right after an overflow ID. One that was already in the input is copied like any other text.
- Files in the maps folder that aren't named NAMESPACE.map are ignored, and dots alone aren't a namespace.
- One bad map refuses the whole run, as does a folder with no maps.
- An output file is never replaced or added to. If one exists, the run is refused. New ones can only be read by their owner.
- A FILE that can't be opened, or is a folder, is refused before any output is created. If reading fails later, or standard input can't be read, the outputs stay, even if they're empty.
- FILE is read up to the size that it had when the run began. To follow a growing log, pipe it in.
- The map files are only read as the run begins. A restarted library gets those same ranges.
- The library and the command each read the maps, and have to agree. If they don't in three tries, the run is refused with exit code 4. So a map has to be a regular file, or a link to one in the same folder, and can't be a pipe.
- A lookup that crashes the library is tried three times in all, and then the run stops with exit code 4.
