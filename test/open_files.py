#!/usr/bin/env python3
"""Kills the real library once, near the limit on open files.

Either every stream has to get both records, or the run has to have been refused at the start.
"""

import itertools
import unittest

from runs import MOMENTS, Run, copy_program

# The most open files that a run needs besides its streams. It's fewer if the maps load quickly.
MAX_OTHER_FILES = 20


def carries_on(viewers, max_files, moment="while idle", names_input=False):
    """Returns false if the run is refused."""
    from_file = moment == "in a file"
    with Run(viewers, max_files=max_files, from_file=from_file, names_input=names_input) as run:
        if from_file:
            run.wait_until(run.is_paused)
        else:
            run.send_first()
        if run.has_ended():
            run.expect_refusal()
            return False

        if from_file:
            run.wait_for_pause("lookup")
            run.kill_library()
        else:
            run.crash_at_second(moment)
        run.expect_both_records()
        return True


class OpenFiles(unittest.TestCase):
    def test_viewers_just_under_the_usual_limit(self):
        carries_on(1010, max_files=1024)
        self.assertTrue(carries_on(1024 - MAX_OTHER_FILES, max_files=1024))
        self.assertFalse(carries_on(1013, max_files=1024))

    def test_every_number_of_viewers(self):
        max_files = 32
        for viewers, moment, names_input in itertools.product(
            range(1, max_files + 1), [*MOMENTS, "in a file"], [False, True]
        ):
            with self.subTest(moment, viewers=viewers, names_input=names_input):
                is_accepted = carries_on(viewers, max_files, moment, names_input)
                self.assertTrue(is_accepted or viewers + MAX_OTHER_FILES > max_files)


if __name__ == "__main__":
    copy_program()
    unittest.main()
