#!/usr/bin/env python3
"""Tests the Python library by itself."""

import itertools
import os
import pathlib
import sys
import tempfile
import unittest

sys.dont_write_bytecode = True
sys.path.insert(0, str(pathlib.Path(__file__).resolve().parent.parent / "python"))

from idmap import KERNEL, PLAIN, IdMap, MapError, Range, load_folder, parse_map


class Translating(unittest.TestCase):
    def test_the_edges_of_ranges(self):
        id_map = parse_map(b"1000 5 10\n1 100000 999\n")
        shown = [id_map.translate(id).id for id in [0, 1, 999, 1000, 1009, 1010]]
        self.assertEqual(shown, [65534, 100000, 100998, 5, 14, 65534])

    def test_the_widest_range_leaves_the_unset_id_alone(self):
        id_map = parse_map(b"0 0 4294967295")
        self.assertEqual(id_map.translate(4294967294), (4294967294, Range(0, 0, 4294967295)))
        self.assertEqual(id_map.translate(4294967295), (4294967295, None))

    def test_an_empty_map_covers_nothing(self):
        self.assertEqual(parse_map(b"").translate(0), (65534, None))

    def test_every_small_map_agrees_with_a_table_of_its_ids(self):
        small_ranges = [Range(*numbers) for numbers in itertools.product(range(5), range(5), [1, 2])]
        for ranges in itertools.product(small_ranges, repeat=3):
            pairs = [(each.recorded + n, each.shown + n) for each in ranges for n in range(each.count)]
            table = dict(pairs)
            if len(set(table.values())) < len(pairs):
                self.assertRaises(MapError, IdMap, ranges)
                continue
            id_map = IdMap(ranges)
            for id in range(7):
                self.assertEqual(id_map.translate(id).id, table.get(id, 65534))


class Loading(unittest.TestCase):
    def assert_refused(self, contents, message, layout=PLAIN):
        with self.assertRaises(MapError) as caught:
            parse_map(contents, layout)
        self.assertEqual(str(caught.exception), message)

    def test_padding_comments_and_blank_lines(self):
        id_map = parse_map(b"# users\n\n      7\t0020  3 # staff\r\n0 1 2")
        self.assertEqual(id_map.ranges, (Range(0, 1, 2), Range(7, 20, 3)))

    def test_overlaps(self):
        self.assert_refused(b"9 200 5\n0 100 10", "the ranges 0 100 10 and 9 200 5 overlap in their inside IDs")
        self.assert_refused(b"0 109 5\n50 100 10", "the ranges 50 100 10 and 0 109 5 overlap in their outside IDs")

    def test_bounds(self):
        self.assert_refused(b"1 2 0", "the range 1 2 0 is empty")
        self.assert_refused(b"4294967295 0 1", "the range 4294967295 0 1 isn't within 0 to 4294967294")
        self.assert_refused(b"0 4294967294 2", "the range 0 4294967294 2 isn't within 0 to 4294967294")

    def test_malformed_lines(self):
        for line in [b"1 2", b"1 2 3 4", b"-1 2 3", b"+1 2 3", b"1_0 2 3", b"1 2 \xff", b"1 2 " + b"9" * 5000]:
            self.assert_refused(b"\n" + line, "line 2: expected three 32-bit numbers, INSIDE OUTSIDE COUNT")

    def test_the_kernels_lines_have_the_host_second(self):
        id_map = parse_map(b"         0     100000      65536\n", KERNEL)
        self.assertEqual(id_map.ranges, (Range(100000, 0, 65536),))

    def test_the_kernels_lines_are_quoted_in_its_order_and_words(self):
        for contents, message in [
            (b"0 100 10\n50 109 5", "the ranges 0 100 10 and 50 109 5 overlap in their host IDs"),
            (b"0 100 10\n9 200 5", "the ranges 0 100 10 and 9 200 5 overlap in their container IDs"),
            (b"1 2 0", "the range 1 2 0 is empty"),
            (b"0 4294967294 2", "the range 0 4294967294 2 isn't within 0 to 4294967294"),
            (b"1 2", "line 1: expected three 32-bit numbers, CONTAINER HOST COUNT"),
        ]:
            self.assert_refused(contents, message, KERNEL)

    def test_folders(self):
        with tempfile.TemporaryDirectory(dir=".") as folder:
            for name, contents in [("web.map", "0 1 1"), ("db.v2.map", ""), ("README", "not a map")]:
                pathlib.Path(folder, name).write_text(contents)
            loaded = [(name, maps.users.ranges) for name, maps in load_folder(folder).items()]
            self.assertEqual(loaded, [("db.v2", ()), ("web", (Range(0, 1, 1),))])

            os.mkdir(os.path.join(folder, "old.map"))
            self.assertRaisesRegex(MapError, "^old.map: ", load_folder, folder)
            self.assertRaises(MapError, load_folder, os.path.join(folder, "missing"))

    def test_every_namespace_without_just_one_user_map_is_named(self):
        with tempfile.TemporaryDirectory(dir=".") as folder:
            for name in ["a.gid_map", "b.map", "b.gid_map", "c.map", "c.uid_map", "c.gid_map"]:
                pathlib.Path(folder, name).touch()
            with self.assertRaises(MapError) as caught:
                load_folder(folder)
            self.assertEqual(
                str(caught.exception),
                "a.gid_map: there's no a.uid_map or a.map beside it; "
                "c.map and c.uid_map: a viewer can only have one user map",
            )


if __name__ == "__main__":
    unittest.main()
