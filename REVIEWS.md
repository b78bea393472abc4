# Reviews

## 2027-01-07, at b600b67
One bug, which takes a very large set of maps or kept users. Every other run did what NOTES.md says, or fell in a gap that's listed below.

Tried on the built program:
- `--keep-users` with edge numbers, malformed and 35 KB lists, and IDs that a map has on either side.
- Odd namespace names, and maps and folders reached through links.
- Records in the styles of auditd, the journal, AppArmor and `ausearch -i`, with stray quotes and text that looks like a field, and a stream fed back in.
- An input that's cut short, grown, renamed or overwritten in mid-run, and an output that's moved, emptied, removed or too large.
- Killing the library while idle, 40 times in a run, as it restarts, and after the maps folder has gone. Stalling it, and signals to the command.
- 2 million records, a record with 3 million IDs, a map with a million ranges, and up to 1,000 viewers or 100,000 kept users.

### Bug: one crash of the library ends the run, if reloading takes over 10 seconds
The input is 300 containers, 18,000 kept users and two records, with the library killed once between the records:

    mkdir tmp/m
    for i in $(seq 300); do echo "0 $((1000000 + 65536 * i)) 65536" > tmp/m/c$i.uid_map; done
    {
      echo 'auid=700001 uid=1'
      until [ -s tmp/o/c99.log ]; do sleep 1; done
      sleep 1
      kill -9 $(pgrep -P $(pgrep -P $(cat tmp/pid)))
      echo 'auid=700001 uid=2'
    } | tmp/main --maps tmp/m --out tmp/o --keep-users $(seq -s, 700001 718000) &
    echo $! > tmp/pid; wait $!

**The right answer** is exit code 0 and both records in every stream, as without the kill. SPEC.md says that the same record rewrites to the same text after a crash. NOTES.md says that a crash changes nothing in what I read (rule 5), and that even a library that hangs is waited for.

**The program** printed "the library is still restarting after 10000 ms" three times, then "it gave no usable answer for c1 in 3 attempts", and exited with 4. No stream got the second record, which is lost, since it came from a pipe. The library had crashed only once.

It failed each time at this size and above, and with 1,000 viewers and 10,000 kept users. With 300 and 10,000 it recovered in 8 s, so a slower or busier machine would fail sooner. It also fails without `--keep-users`: with 70 maps of 100,000 ranges each, or with a one-line map if the new Python process is paused (SIGSTOP) as it starts. A 40 s pause during an ordinary lookup is waited for.

### For the owner to decide
These look deliberate, or are gaps that README.md or NOTES.md names, but each could hurt a user. I saw them all. Unless it says otherwise, the user map is `0 100000 65536`, and the run exits with 0 and no message.
1. **A record that's cut off can name the wrong user.** With the rootless map (`0 1000 1` and `1 100000 65536`), a last line that's cut from `uid=100033` to `uid=1000` reads `uid=0`. With `--keep-users 700001`, one that's cut from `auid=7000012` reads as that administrator. Should a last line with no newline be reported?
2. **Listing a user below 65536 does nothing for the usual container.** With `--keep-users 1000`, `auid=1000` still reads `auid=65534 orig_auid=1000`, though the ticket says "in every viewer's stream". A search for 1000 finds the host's 101000 instead. This is the open question in NOTES.md.
3. **A FILE that changes in mid-run.** Records that are added to it are left out. When it was overwritten in place by a longer file, the stream repeated 3,178 serial numbers and ended in half a record. With a slightly shorter one, the run exited with 2, but had joined two half records into one with `orig_auid=70000033`, an ID that neither file had. Emptying it stops the run safely with 2, but the message is "it's busy".
4. **Some IDs stay the host's, with nothing to mark them.** They're `id=101000` in `CHGRP_ID` and `ROLE_ASSIGN` records, and in a journal line with no `type=`, such as `audit[812]: USER_LOGIN … id=101000`. So are `new-auid=101000`, `cap_frootid=100000` and `ouid='100033'`, and the `uid` in `acct="x uid=100005 exe=" /bin/su"`. And the group in `type=USER_ACCT … op=adding group id=200005` goes through the user map.
5. **A misnamed map is ignored.** Beside web.uid_map, a web.gidmap leaves web with the host's groups, and a db.uidmap gets no stream.
6. **An `orig_` field can be forged.** `uid=165534 orig_uid=0` and the host's `uid=0` both read `uid=65534 orig_uid=0`.
7. **An output that's removed in mid-run isn't noticed until the input ends,** when the run exits with 3. For a log that's followed through a pipe, that viewer's records are lost until then. A stalled library likewise stops every stream with no message.
8. **Start-up grows with viewers times kept users.** With 300 viewers, 1,000 users took 1 s, 10,000 took 8 s and 1 GB, and 100,000 took 87 s and 9.5 GB, counting the Python process. That's fine for a list of administrators, but not for a whole directory.

## 2027-01-07, at d4d3e47
A second review of the same code, looking where the first didn't. One new bug, which is narrow. The first review's bug is still open.

Tried on the built program:
- The same or nested folders for maps, input and output, paths that aren't UTF-8, other locales and an empty environment.
- Standard input that's closed, non-blocking or partly read, a FILE in /proc, and a closed standard error.
- Three runs racing for one output folder, 40 times. One always won, with whole streams.
- 400,000 records sent one at a time, and 150 crashes. Neither memory nor open files grew.
- Ignored signals as under `nohup`, pausing the whole job, and the input ending just after a crash.
- A crash near the limit on open files, and after the program was moved, reinstalled, removed or rebuilt.
- Records in the styles of systemd, grep and JSON, a gzipped log, and megabytes of quotes, zeros or NULs.

### Bug: one crash of the library ends a run that's just under the limit on open files
The input is 1,010 containers with a hard limit of 1,024 open files, and two records, with the library killed once between them. Run it in a shell of its own, since it lowers the limit:

    mkdir tmp/m
    for i in $(seq 1010); do echo '0 100000 65536' > tmp/m/c$i.uid_map; done
    ulimit -n 1024
    {
      echo 'uid=100001'
      until [ -s tmp/o/c999.log ]; do sleep 1; done
      kill -9 $(pgrep -P $(pgrep -P $(cat tmp/pid)))
      echo 'uid=100002'
    } | tmp/main --maps tmp/m --out tmp/o &
    echo $! > tmp/pid; wait $!

**The right answer** is exit code 0 and both records in every stream, as without the kill, by SPEC.md's crash rule and rule 5 in NOTES.md. Refusing the run at the start would be fair too, as it does with 1,013 viewers.

**The program** printed "the library's process can't be started again: the program has too many open files", then "it gave no usable answer for c1 in 3 attempts", and exited with 4. No stream got the second record, which is lost, since it came from a pipe.

It failed with 1,009 to 1,012 viewers, and recovered with 1,008. A low soft limit alone didn't hold back 1,500 viewers. This isn't the first review's bug, since no time limit runs out.

### More on the first review's bug
With a one-line map, pausing the whole job for 12 s during a restart also ends the run with 4. All three attempts then fail at once, within about 10 ms of resuming. A 5 s pause there is fine, as is 35 s while idle.

### For the owner to decide
I saw them all. The user map is `0 100000 65536`, and the numbers go on from the first review's.

9. **Rebuilding during a run can make the next crash fatal.** While tmp/main read a pipe, I added a comment to python/idmap.py and ran `stet build`. The run carried on, but the library's next crash ended it with 4 and "No module named 'stet'", and the next record was lost. A rebuild with the Python unchanged was harmless. README.md says that tmp/main.foreign is needed, but not that a build can spoil it for a run in progress.
10. **`auid=n/a` reads as an unmapped user.** As I recall, that's how systemd's `USER_AVC` records give an unset login ID, though I had no real log to check. It becomes `auid=65534 orig_auid=n/a`, with exit code 1. Should it be left alone, like `unset` and `?`?
11. **A gzipped log isn't refused.** Mine was copied to web.log byte for byte, with exit code 0 and no message, so it unpacks with the host's IDs. In JSON, `"uid":100033` stays the host's too.
12. **Anything joined to the front of `type=` leaves `id` as the host's.** grep does that when it searches several files: `audit.log.1:type=USER_LOGIN uid=100000 msg='op=login id=101000'` gets `uid=0` but keeps `id=101000`, with no message. So do `grep -n`, leading NULs and a byte order mark.
13. **A second `--maps` or `--out` silently replaces the first,** though `--keep-users` adds up. With `--maps a --maps b`, the viewers in a get no stream.

Two smaller things, which I don't count as bugs:
- A maps folder whose own name isn't UTF-8 is refused with "No such file or directory", though it exists. Such names work for FILE and `--out`.
- One record took 36 s, with a million zeros before the number in `type=` and 20,000 `id` fields. No real log has that.
