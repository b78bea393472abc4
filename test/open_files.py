#!/usr/bin/env python3
"""Kills the real library once, near the limit on open files.

Either every stream has to get both records, or the run has to have been refused at the start.
"""

import itertools
import unittest

from harness.two_records import CrashInFile, CrashInLookup, CrashWhileIdle

# The most open files that a run needs besides its streams. It's fewer if the maps load quickly.
MAX_OTHER_FILES = 20


def carries_on(run):
    """Returns false if the run is refused."""
    with run:
        run.begin()
        if run.has_ended():
            run.expect_refusal()
            return False

        run.crash()
        run.expect_both_records()
        return True


class OpenFiles(unittest.TestCase):
    def test_viewers_just_under_the_usual_limit(self):
        self.assertTrue(carries_on(CrashWhileIdle(1024 - MAX_OTHER_FILES, max_files=1024)))
        # There's room for 1,010 streams, but not for a restart too. With 1,013 there isn't for the streams.
        self.assertFalse(carries_on(CrashWhileIdle(1010, max_files=1024)))
        self.assertFalse(carries_on(CrashWhileIdle(1013, max_files=1024)))

    def test_every_number_of_viewers(self):
        max_files = 32
        for viewers, crash, names_input in itertools.product(
            range(1, max_files + 1), [CrashWhileIdle, CrashInLookup, CrashInFile], [False, True]
        ):
            with self.subTest(crash.__name__, viewers=viewers, names_input=names_input):
                is_accepted = carries_on(crash(viewers, max_files=max_files, names_input=names_input))
                self.assertTrue(is_accepted or viewers + MAX_OTHER_FILES > max_files)


if __name__ == "__main__":
    unittest.main()
