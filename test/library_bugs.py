#!/usr/bin/env python3
"""Runs a copy of the program whose Python library has been given a bug, and looks at what it leaves."""

import os
import shutil
import unittest

from harness.program import expect_exit, files_in, patched_program, write_files


def translating(answer):
    """A bug that answers each lookup with this expression, in which `sound` is the right way to."""
    return f"sound = IdMap.translate\nIdMap.translate = lambda self, id: {answer}\n"


# Each restart gets further, so the run can still finish.
CRASHES_EVERY_30000_IDS = "answers = iter(range(30000))\n" + translating(
    "os._exit(9) if next(answers, None) is None else sound(self, id)"
)


class BuggyLibrary(unittest.TestCase):
    """A subclass has `maps`, and a `record` that's repeated with each number below 70,000."""

    @classmethod
    def setUpClass(cls):
        for folder in ["maps", "expected"]:
            shutil.rmtree(folder, ignore_errors=True)
        write_files(cls.maps, "maps")
        write_files({"records": "".join(cls.record.format(n) for n in range(70000))})
        expect_exit(0, "--maps maps --out expected records")
        cls.expected = files_in("expected")

    def run_with(self, bug, exit_code, saying=""):
        shutil.rmtree("out", ignore_errors=True)
        expect_exit(exit_code, "--maps maps --out out records", saying, patched_program(bug))

    def assert_whole_streams(self):
        self.assertTrue(files_in("out") == self.expected, "the streams differ")

    def assert_nothing_created(self):
        self.assertFalse(os.path.exists("out"))


class Users(BuggyLibrary):
    maps = {"web.map": "0 100000 65536\n", "db.map": "1000 0 1\n"}
    record = "auid=4294967295 uid={} euid=1000\n"

    def assert_stopped_before(self, id):
        """Each stream has some whole records from the start, and web's stops before the one with this ID."""
        streams = files_in("out")
        for name, whole in self.expected.items():
            self.assertTrue(streams[name].endswith(b"\n") and whole.startswith(streams[name]), name)
        self.assertLessEqual(streams["web.log"].count(b"\n"), id)

    def test_no_bug(self):
        self.run_with("", 0)
        self.assert_whole_streams()

    def test_it_crashes_whenever_its_asked_about_one_id(self):
        bug = translating("os._exit(9) if id == 50000 else sound(self, id)")
        self.run_with(bug, 4, "it gave no usable answer for db in 3 attempts")
        self.assert_stopped_before(50000)

    def test_it_takes_one_id_to_be_uncovered(self):
        bug = translating("Translation(OVERFLOW_ID, None) if id == 50000 else sound(self, id)")
        self.run_with(bug, 4, "it gave a wrong answer for ID 50000 in web")
        self.assert_stopped_before(50000)

    def test_it_crashes_now_and_then(self):
        self.run_with(CRASHES_EVERY_30000_IDS, 0, "exited with code 9")
        self.assert_whole_streams()

    def test_it_reads_the_first_two_columns_the_wrong_way_round(self):
        bug = """
sound = parse_map
parse_map = lambda *given: IdMap(Range(b, a, count) for a, b, count in sound(*given).ranges)
"""
        self.run_with(bug, 4, "it misread the map for db")
        self.assert_nothing_created()

    def test_it_crashes_as_it_starts(self):
        self.run_with("os._exit(9)", 2, "can't start")
        self.assert_nothing_created()

    def test_it_crashes_as_it_reads_the_files(self):
        self.run_with("load_folder = lambda folder: os._exit(9)", 101)
        self.assert_nothing_created()

    def test_it_crashes_as_it_first_takes_in_their_ranges(self):
        bug = """
def load_folder(folder, sound=load_folder):
    maps = sound(folder)
    IdMap.__init__ = lambda self, ranges: os._exit(9)
    return maps
"""
        self.run_with(bug, 101)
        self.assert_nothing_created()

    def test_it_crashes_as_it_shuts_down(self):
        self.run_with("import atexit\natexit.register(os._exit, 9)", 101)
        self.assert_whole_streams()


class Groups(BuggyLibrary):
    """Nearly every ID here is a group's."""

    maps = {"web.uid_map": "0 0 1\n", "web.gid_map": "100000 0 65536\n"}
    record = "auid=4294967295 uid=0 gid={}\n"

    def test_it_crashes_now_and_then(self):
        self.run_with(CRASHES_EVERY_30000_IDS, 0, "exited with code 9")
        self.assert_whole_streams()

    def test_it_reads_a_group_map_as_it_would_a_plain_one(self):
        self.run_with('LAYOUTS[".gid_map"] = PLAIN', 4, "it misread the group map for web")
        self.assert_nothing_created()

    def test_it_looks_groups_up_in_the_user_map(self):
        bug = translating("sound(IdMap([Range(0, 0, 1)]), id)")
        self.run_with(bug, 4, "it gave a wrong answer for group ID 0 in web")
        self.assertEqual(files_in("out"), {"web.log": b""})


if __name__ == "__main__":
    unittest.main()
