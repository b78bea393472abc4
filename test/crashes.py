#!/usr/bin/env python3
"""Kills the real library three times in one long run. The streams have to be what they are without a crash."""

import pathlib
import signal
import threading
import time
import unittest

from harness.program import TIMEOUT, Run, expect_exit, files_in, write_files

COUNT = 70000
RECORDS = "".join(f"auid=4294967295 uid={n} euid=1000 gid={n}\n" for n in range(COUNT))
MAPS = {
    "web.map": "0 100000 65536\n",
    "db.map": "1000 0 1\n",
    "app.uid_map": "500 0 2000\n",
    "app.gid_map": "7 1000 60000\n",
}
OPTIONS = "--maps maps --keep-users 0,69999"


def send(run, copies=1):
    run.process.stdin.write(RECORDS.encode() * copies)
    run.process.stdin.flush()


def wait_for_records(run, count):
    stream = pathlib.Path("crashed/web.log")
    run.wait_until(lambda: stream.exists() and stream.read_bytes().count(b"\n") >= count)


class Crashes(unittest.TestCase):
    def test_no_crash_changes_a_stream(self):
        write_files(MAPS, "maps")
        write_files({"records": RECORDS * 5})
        expect_exit(0, f"{OPTIONS} --out expected records")
        expected = files_in("expected")
        self.assertTrue(b" uid=69999 " in expected["web.log"])

        with Run(f"{OPTIONS} --out crashed") as run:
            send(run)

            # Between records, after the maps have changed.
            wait_for_records(run, COUNT)
            changed = ["web.map", "web.gid_map", "app.uid_map", "app.gid_map"]
            write_files(dict.fromkeys(changed, "0 200000 10\n"), "maps")
            run.kill_library()
            send(run)

            # Between records, after the maps have gone.
            wait_for_records(run, 2 * COUNT)
            for path in pathlib.Path("maps").iterdir():
                path.unlink()
            run.kill_library()
            send(run)

            # In the middle of a call, which the library can't finish while it's paused.
            wait_for_records(run, 3 * COUNT)
            run.signal_library(signal.SIGSTOP)
            sender = threading.Thread(target=send, args=[run, 2])
            sender.start()
            time.sleep(0.5)
            run.kill_library()
            sender.join(TIMEOUT)
            self.assertFalse(sender.is_alive(), "it stopped reading its input")

            run.process.stdin.close()
            run.expect_exit(0)

        self.assertTrue(files_in("crashed") == expected, "the streams differ")


if __name__ == "__main__":
    unittest.main()
