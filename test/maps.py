#!/usr/bin/env python3
"""Gives generated map files to the built program, so that the real library reads them.

The program checks that reading against its own proved one, and exits with 4 if they differ. This
also shows what that check can't: that the library doesn't refuse a valid map.
"""

import itertools
import os
import pathlib
import random
import socket
import unittest

from harness.program import expect_exit

UNSET = 4294967295
IDS = [*range(30), 65534, *range(UNSET - 30, UNSET + 1)]
BLANKS = [b" ", b"   ", b"\t", b"\v", b"\f"]
COMMENTS = [b"", b"", b"#", b"# 1 2 3", b"#\xff#\x85 4 5 6"]
LINE_ENDS = [b"\n", b"\n\n", b"\r\n", b"\r", b"\n# 7 8 9\n"]
BAD_LINES = [
    b"1 2", b"50 50 1 1", b"50 50 #1", b"50,50,1", b"-50 50 1", b"+50 50 1", b"5_0 50 1", b"0x50 50 1",
    b"50 50 1.0", b"50\xa050 1", b"50\x1c50 1", b"50 50 1\0", b"\xef\xbb\xbf50 50 1", "５ 50 1".encode(),
    b"50 50 0", b"4294967295 50 1", b"50 4294967295 1", b"4294967346 50 1", b"50 50 4294967297",
]
SUFFIXES = [".map", ".uid_map", ".gid_map"]

rng = random.Random(1)
pathlib.Path("records").write_text("".join(f"uid={id} gid={id}\n" for id in IDS))


def generate_map():
    """Returns some ranges that don't overlap, and what each ID that they cover is shown as."""
    ranges, seen_as = [], {}
    for _ in range(rng.randrange(12)):
        recorded, shown, count = rng.choice(IDS), rng.choice(IDS), rng.randint(1, 6)
        pairs = {recorded + n: shown + n for n in range(count)}
        if not any(a in seen_as or b in seen_as.values() or UNSET in (a, b) for a, b in pairs.items()):
            ranges.append((recorded, shown, count))
            seen_as.update(pairs)
    return ranges, seen_as


def spell(range, suffix):
    recorded, shown, count = range
    numbers = [recorded, shown, count] if suffix == ".map" else [shown, recorded, count]
    words = [b"0" * rng.choice([0, 0, 1, 25]) + b"%d" % number for number in numbers]
    line = rng.choice(BLANKS).join(words)
    return rng.choice([b"", *BLANKS]) + line + rng.choice([b"", *BLANKS]) + rng.choice(COMMENTS)


def write_map(path, lines):
    rng.shuffle(lines)
    contents = b"".join(line + rng.choice(LINE_ENDS) for line in lines)
    path.parent.mkdir(exist_ok=True)
    path.write_bytes(rng.choice([contents, contents.rstrip(b"\r\n")]))


def run(folder, exit_code, saying="", timeout=120):
    # The limit stops a library that reads an endless file before it has all of the machine's memory.
    environment = {**os.environ, "STET_FOREIGN_MB": "2000"}
    arguments = f"--maps {folder} --out {folder}.out records"
    return expect_exit(exit_code, arguments, saying, timeout=timeout, env=environment)


def install_map(folder, name, suffix):
    ranges, seen_as = generate_map()
    write_map(pathlib.Path(folder, name + suffix), [spell(each, suffix) for each in ranges])
    return seen_as


def write_good_maps(folder, suffix):
    """Writes all of a folder's maps but b's with this suffix."""
    write_map(pathlib.Path(folder, "a.map"), [b"0 0 1"])
    if suffix == ".gid_map":
        write_map(pathlib.Path(folder, "b.uid_map"), [b"0 0 1"])


def expected_field(name, id, seen_as):
    if id == UNSET or seen_as is None:
        return f"{name}={id}"
    return f"{name}={seen_as[id]}" if id in seen_as else f"{name}=65534 orig_{name}={id}"


class Maps(unittest.TestCase):
    def test_each_valid_map_gets_its_own_stream(self):
        names = ["é", "Z", "a b", "a-b", "a.b", "a", "a.map", "a.gid_map", "a.n", ".hidden", *map(str, range(200))]
        expected = {}
        for name in names:
            users = install_map("valid", name, rng.choice([".map", ".uid_map"]))
            groups = install_map("valid", name, ".gid_map") if rng.random() < 0.5 else None
            expected[f"{name}.log"] = "".join(
                f"{expected_field('uid', id, users)} {expected_field('gid', id, groups)}\n" for id in IDS
            )
        for other in [".map", "..map", ".uid_map", "..gid_map", "uid_map", "a.MAP", "a.map~", "map", os.fsdecode(b"\xff")]:
            pathlib.Path("valid", other).write_text("not a map")

        self.assertEqual(run("valid", 0).stderr, b"")
        self.assertEqual({path.name: path.read_text() for path in pathlib.Path("valid.out").iterdir()}, expected)

    def test_typical_maps_in_every_combination(self):
        """The examples in src/command/ only tell the library the ranges of maps like these."""
        one_range = [(0, 100000, 65536), (0, 200000, 65536), (0, 200000, 1000), (5, 1000, 1), (7, 1000, 1)]
        rootless = [[(0, 1000, 1), (1, 100000, 65536)], [(0, 1000, 1), (500, 100000, 1000)]]
        kernel_maps = [[], [(0, 0, UNSET)], *([each] for each in one_range), *rootless]
        plain_maps = [[(1000, 0, 1)], [(101000, 7, 1)]]
        user_maps = [(".uid_map", lines) for lines in kernel_maps] + [(".map", lines) for lines in plain_maps]
        os.mkdir("typical")
        for number, (user_map, group_map) in enumerate(itertools.product(user_maps, [None, *kernel_maps])):
            for suffix, lines in [user_map, (".gid_map", group_map)]:
                if lines is not None:
                    padded = "".join("%10d %10d %10d\n" % line for line in lines)
                    pathlib.Path("typical", f"{number}{suffix}").write_text(padded)

        self.assertEqual(run("typical", 0).stderr, b"")

    def assert_refused(self, folder, suffix, ranges, bad_line):
        write_good_maps(folder, suffix)
        write_map(pathlib.Path(folder, "b" + suffix), [*(spell(each, suffix) for each in ranges), bad_line])
        with self.subTest(suffix=suffix, line=bad_line):
            self.assert_blames(folder, f": b{suffix}")

    def assert_blames(self, folder, culprit, **options):
        run(folder, 2, f"{culprit}: ", **options)
        self.assertFalse(os.path.exists(f"{folder}.out"))

    def test_one_bad_line_refuses_the_run(self):
        for number, (line, suffix) in enumerate(itertools.product(BAD_LINES, SUFFIXES)):
            self.assert_refused(f"bad{number}", suffix, generate_map()[0], line)

    def test_one_shared_id_refuses_the_run(self):
        for number, suffix in enumerate(SUFFIXES * 10):
            ranges, seen_as = generate_map()
            while not seen_as:
                ranges, seen_as = generate_map()
            recorded, shown = rng.choice(list(seen_as.items()))
            self.assert_refused(f"recorded{number}", suffix, ranges, spell([recorded, 1000, 1], suffix))
            self.assert_refused(f"shown{number}", suffix, ranges, spell([1000, shown, 1], suffix))

    def test_a_name_that_isnt_utf8_refuses_the_run(self):
        for suffix in SUFFIXES:
            folder = f"name{suffix}"
            write_good_maps(folder, suffix)
            write_map(pathlib.Path(folder, os.fsdecode(b"\xff") + suffix), [b"0 0 1"])
            self.assert_blames(folder, f"xff{suffix}")

    def test_anything_but_a_regular_file_refuses_the_run(self):
        def busy_pipe(path):
            os.mkfifo(path)
            writer = os.open(path, os.O_RDWR)
            self.addCleanup(os.close, writer)
            os.write(writer, b"0 0 1\n")

        def unix_socket(path):
            with socket.socket(socket.AF_UNIX) as listener:
                listener.bind(path)

        def link_to(target):
            return lambda path: os.symlink(target, path)

        kinds = {"folder": os.mkdir, "pipe": os.mkfifo, "busy_pipe": busy_pipe, "socket": unix_socket}
        kinds |= {name: link_to(f"/dev/{name}") for name in ["null", "zero", "urandom"]}
        kinds |= {"dangling": link_to("missing"), "loop": lambda path: os.symlink(f"b{suffix}", path)}
        for (kind, make), suffix, name in itertools.product(kinds.items(), SUFFIXES, ["b", "target"]):
            with self.subTest(kind=kind, suffix=suffix, name=name):
                folder = f"{kind}_{name}{suffix}"
                write_good_maps(folder, suffix)
                if name == "target":
                    make(f"{folder}/{name}")
                    os.symlink(name, f"{folder}/b{suffix}")
                else:
                    make(f"{folder}/b{suffix}")
                self.assert_blames(folder, f": b{suffix}", timeout=20)


if __name__ == "__main__":
    unittest.main()
