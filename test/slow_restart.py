#!/usr/bin/env python3
"""Kills the real library once, when it's slow to restart. Every stream has to get both records."""

import time
import unittest

from runs import Run, copy_program

# Longer than the 10 seconds that the runtime gives a restart, unless it's asked to wait.
LONG_PAUSE = 12


class SlowRestart(unittest.TestCase):
    def test_a_library_thats_paused_as_it_restarts(self):
        with Run() as run:
            run.send_first()
            run.ask_for_pause("start")
            run.kill_library()
            run.send_second()
            run.wait_for_pause("start")
            time.sleep(LONG_PAUSE)
            run.resume()
            run.expect_both_records()

    def test_many_viewers_and_kept_users(self):
        with Run(viewers=300, kept=18000) as run:
            run.send_first()
            run.kill_library()
            run.send_second()
            run.expect_both_records()


if __name__ == "__main__":
    copy_program()
    unittest.main()
