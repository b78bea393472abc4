#!/usr/bin/env python3
"""Kills the real library once, near the limit on open files.

Either every stream has to get both records, or the run has to have been refused at the start.
"""

import itertools
import unittest

from runs import MOMENTS, Run, copy_program


def carries_on(viewers, max_files, moment="while idle", names_input=False):
    """Returns false if the run is refused."""
    with Run(viewers, max_files=max_files, names_input=names_input) as run:
        run.send_first()
        if run.has_ended():
            run.expect_refusal()
            return False
        run.crash_at_second(moment)
        run.expect_both_records()
        return True


class OpenFiles(unittest.TestCase):
    def test_viewers_just_under_the_usual_limit(self):
        carries_on(1010, max_files=1024)
        self.assertTrue(carries_on(1008, max_files=1024))
        self.assertFalse(carries_on(1013, max_files=1024))

    def test_every_number_of_viewers(self):
        max_files = 32
        for moment, names_input in itertools.product(MOMENTS, [False, True]):
            accepted = []
            for viewers in range(1, max_files + 1):
                with self.subTest(moment, names_input=names_input, viewers=viewers):
                    if carries_on(viewers, max_files, moment, names_input):
                        accepted.append(viewers)
            self.assertLessEqual({*range(1, 16)}, {*accepted})


if __name__ == "__main__":
    copy_program()
    unittest.main()
