#!/usr/bin/env python3
"""Kills the real library once, when it's slow to restart. Every stream has to get both records."""

import itertools
import signal
import time
import unittest
from concurrent.futures import ThreadPoolExecutor

from harness.two_records import STAGES, CrashInLookup, CrashWhileIdle

# Longer than the 10 seconds that the runtime gives a restart, unless it's asked to wait.
LONG_PAUSE = 12


def restart_slowly(crash, stage, paused):
    with crash() as run:
        run.begin()
        run.crash(then_pause_at=stage)
        run.wait_for_pause(stage)
        if paused == "whole job":
            run.signal_whole_job(signal.SIGSTOP)
        time.sleep(LONG_PAUSE)
        run.signal_whole_job(signal.SIGCONT)
        run.expect_both_records()


class SlowRestart(unittest.TestCase):
    def test_a_long_pause_at_any_stage_of_a_restart(self):
        cases = list(itertools.product([CrashWhileIdle, CrashInLookup], STAGES, ["library", "whole job"]))
        with ThreadPoolExecutor(len(cases)) as pool:
            endings = {case: pool.submit(restart_slowly, *case) for case in cases}
        for case, ending in endings.items():
            with self.subTest(case):
                ending.result()

    def test_many_viewers_and_kept_users(self):
        with CrashWhileIdle(viewers=300, kept=18000) as run:
            run.begin()
            run.crash()
            run.expect_both_records()


if __name__ == "__main__":
    unittest.main()
