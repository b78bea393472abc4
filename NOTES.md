# Notes

## Rules that must always hold
These are in a viewer's words. An ID here is a user's, or a group's if I have a group map.
1. The unset login ID is never changed.
2. An ID that a range covers is shown at the same offset on the range's other side, whatever `--keep-users` lists. So two users, or two groups, are never shown as the same mapped ID.
3. An ID that no range covers is shown as the overflow ID, and I can still read the original in the record. But a user that `--keep-users` lists is shown as its own number, unless my map shows another user as that number. Then it overflows for me, with no warning or refusal, and other viewers still keep it.
4. A map whose ranges share an ID in either column is refused before anything is written. Ranges that only touch are fine.
5. Once a run is writing records, one crash of the library changes nothing in what I read, however slow the restart and however many viewers there are. The map files are only read as the run begins, so a later change to one makes no difference either.
6. I get every record, once and in order, with nothing changed but its user fields and, if I have a group map, its group fields. Other viewers' maps make no difference.
7. A user field is only ever translated by my user map, and a group field only by my group map, even where both hold the same number.
8. `--keep-users` changes nothing in my stream but the user fields that hold a listed ID.
9. Exit code 0 means that my stream doesn't end partway through a line.

## Other rules
### Maps
- A map of any kind is refused if a line isn't three numbers, or a range is empty or includes the unset ID on either side.
- A map has to be a regular file, or a link to one in the same folder.
- One bad map refuses the whole run, as does a folder with no maps.
- A refusal names the file, and quotes any range with its columns in the file's own order. For the kernel's files, it calls the two sides the container's and the host's. If several namespaces don't have just one user map, it names the files at fault in them all.
- A map with no ranges is valid, and covers nothing. So an empty `.gid_map` makes every group overflow, unlike a missing one.
- A file in the maps folder with any other ending than a map's is ignored with no message, even a slip such as web.gidmap. Dots alone aren't a namespace.

### Kept users
- A kept ID is written as a mapped one is, with no leading zeros and no `orig_` field. That goes for 65534 too, if it's listed.
- A number in LIST may have leading zeros, but no sign. An empty LIST is refused.
- The argument after `--keep-users` is its LIST, even if it starts with a dash.
- The lists are checked before the maps are read, and the message quotes the first one that's refused.

### Records
- A record is one line, and needn't be UTF-8. No newline is added to a last line that has none.
- The user fields are `uid`, `auid`, `euid`, `suid`, `fsuid`, `old-auid`, `new-auid`, `sauid`, `ouid`, `oauid`, `iuid`, `inode_uid` and `obj_uid`. So is `id`, in records of the types `USER_*`, `ADD_USER`, `DEL_USER`, `CHUSER_ID`, `ACCT_LOCK`, `ACCT_UNLOCK`, `CHGRP_ID`, `GRP_AUTH`, `ROLE_ASSIGN`, `ROLE_REMOVE` and `ROLE_MODIFY`.
- The group fields are `gid`, `egid`, `sgid`, `fsgid`, `ogid`, `igid`, `inode_gid`, `obj_gid`, `new_gid` and `new-gid`. So is `id`, in records of the types `ADD_GROUP`, `DEL_GROUP` and `GRP_MGMT`. For a viewer with a `.gid_map`, they follow every rule below that a user field does.
- A record's type alone decides whose `id` is, whether it's given by name or by number, as in `type=1112` or `type=UNKNOWN[1112]`. So in a `USER_*` record it's a user's, even after `op=adding group`.
- A record's first field counts as `type` if its name ends in `type` after any byte but an ASCII letter, digit or underscore. That covers grep's prefixes, leading NULs and a byte order mark. No other name may have a prefix, so `audit.log:uid=5` stays as it is.
- Fields inside `msg='…'` are rewritten. Text inside a double-quoted value isn't, and nor are names such as auditd's `UID="root"`. A single quote or a parenthesis ends a value, so `uid='5'` and `uid=(5)` read as empty.
- A double quote that starts a value is closed by the next one in the record. If there's no other, or the next looks like the start of another value, as in `comm="a uid=5 exe="/bin/ls"`, it's an ordinary character, and the fields after it are rewritten.
- A user field that holds `-1`, `unset`, `n/a`, `?` or nothing names nobody, and is left alone. Any other value that isn't a 32-bit decimal number is garbled, and becomes the overflow ID with its original kept.
- One message counts the garbled fields, each once however many viewers there are. It comes before any about a last record that may be cut off. A run that fails in another way only reports that failure.
- An `orig_` field that was already in the input is copied like any other text. So where a range maps 1000 to 65534, an input of `uid=1000 orig_uid=0` reads just like an unmapped user 0.

### Input and output
- Each viewer takes an open file, and a few more are kept free for restarting the library. If the hard limit doesn't allow them all, the run is refused with no input read and no stream left behind. A limit of 1,024 allows 1,004 to 1,008 viewers, depending on the input and on how quickly the maps load.
- A FILE that can't be opened is refused before any output is created. If reading fails later, or standard input can't be read, the outputs stay, even if they're empty.

### The library
- The library gets three tries at reading the maps as the command does, and three at a lookup that crashes it. After that, the run stops with exit code 4.
- A crash during the first load ends the run before any input is read or output created.
- A library that hangs, in a lookup or as it restarts, is waited for however long it takes, and every stream stalls with no message. Killing the Python process gets the run going again.
