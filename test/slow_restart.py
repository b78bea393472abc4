#!/usr/bin/env python3
"""Kills the real library once, when it's slow to restart. Every stream has to get both records."""

import itertools
import time
import unittest
from concurrent.futures import ThreadPoolExecutor

from runs import MOMENTS, STAGES, Run, copy_program

# Longer than the 10 seconds that the runtime gives a restart, unless it's asked to wait.
LONG_PAUSE = 12


def restart_slowly(moment, stage, paused):
    with Run() as run:
        run.send_first()
        run.crash_at_second(moment, then_pause_at=stage)
        if paused == "whole job":
            run.pause_whole_job()
        time.sleep(LONG_PAUSE)
        run.resume()
        run.expect_both_records()


class SlowRestart(unittest.TestCase):
    def test_a_long_pause_at_any_stage_of_a_restart(self):
        cases = list(itertools.product(MOMENTS, STAGES, ["library", "whole job"]))
        with ThreadPoolExecutor(len(cases)) as pool:
            endings = {case: pool.submit(restart_slowly, *case) for case in cases}
        for case, ending in endings.items():
            with self.subTest(case):
                ending.result()

    def test_many_viewers_and_kept_users(self):
        with Run(viewers=300, kept=18000) as run:
            run.send_first()
            run.crash_at_second("while idle")
            run.expect_both_records()


if __name__ == "__main__":
    copy_program()
    unittest.main()
