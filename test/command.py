#!/usr/bin/env python3
"""Tests the built program's streams and exit codes, with real files, links and pipes."""

import os
import stat
import subprocess
import tempfile
import unittest

from harness.program import expect_exit, files_in, write_files

RECORD = "type=SYSCALL auid=4294967295 uid=1000 euid=0\n"
STREAMS = {
    "web.log": b"type=SYSCALL auid=4294967295 uid=101000 euid=100000\n",
    "db.log": b"type=SYSCALL auid=4294967295 uid=0 euid=65534 orig_euid=0\n",
}


class InOwnFolder(unittest.TestCase):
    """Each test starts in a new folder that has just `files`."""

    files = {}

    def setUp(self):
        self.addCleanup(os.chdir, os.getcwd())
        os.chdir(tempfile.mkdtemp(dir="."))
        write_files(self.files)

    def assert_writes(self, streams, arguments, **options):
        out = tempfile.mkdtemp(dir=".") + "/out"
        self.assertEqual(expect_exit(0, f"--out {out} {arguments}", **options).stdout, b"")
        self.assertEqual(files_in(out), streams)

    def assert_refused(self, arguments, saying="", **options):
        """It has to create nothing, not even the folder."""
        expect_exit(2, f"--out refused {arguments}", saying, **options)
        self.assertFalse(os.path.exists("refused"))


class Files(InOwnFolder):
    files = {"maps/web.map": "0 100000 65536\n", "maps/db.map": "1000 0 1\n", "in": RECORD}

    def test_only_its_owner_can_read_a_stream(self):
        expect_exit(0, "--maps maps --out out in")
        self.assertEqual(files_in("out"), STREAMS)
        self.assertEqual(stat.filemode(os.stat("out/web.log").st_mode), "-rw-------")

    def test_a_file_on_standard_input(self):
        with open("in") as file:
            self.assert_writes(STREAMS, "--maps maps", stdin=file)

    def test_an_output_that_is_the_input_is_left_alone(self):
        expect_exit(0, "--maps maps --out out in")
        expect_exit(3, "--maps maps --out out out/web.log")
        self.assertEqual(files_in("out"), STREAMS)

    def test_a_folder_for_input_leaves_nothing_in_the_way_of_the_next_run(self):
        expect_exit(2, "--maps maps --out out maps", "it's a folder")
        expect_exit(0, "--maps maps --out out in")

    def test_input_from_a_link_or_a_pipe_is_rewritten_in_full(self):
        os.symlink("in", "link")
        os.mkfifo("pipe")
        with subprocess.Popen(["timeout", "60", "cp", "in", "pipe"]):
            for file in ["link", "pipe", "/dev/stdin", "/dev/fd/0"]:
                with self.subTest(file):
                    self.assert_writes(STREAMS, f"--maps maps {file}", input=RECORD.encode())

    def test_input_that_cant_be_read_is_refused(self):
        for link, target in {"link_to_folder": "maps", "dangling": "missing", "loop": "loop"}.items():
            os.symlink(target, link)
        folder = os.open("maps", os.O_RDONLY)
        self.addCleanup(os.close, folder)
        for file in ["missing", "in/below", "dangling", "loop", ".", "maps/", "link_to_folder", f"/dev/fd/{folder}"]:
            with self.subTest(file):
                self.assert_refused(f"--maps maps {file}", pass_fds=[folder])

    def test_a_missing_maps_folder_is_refused(self):
        self.assert_refused("--maps missing in", "such file or")

    def test_overlapping_ranges_are_refused(self):
        write_files({"maps/db.map": "1000 0 1\n1001 0 1\n"})
        self.assert_refused("--maps maps in", "db.map: the ranges 1000 0 1 and 1001 0 1 overlap in their outside IDs")

    def test_a_map_may_be_a_link_within_its_folder_as_in_a_kubernetes_volume(self):
        os.renames("maps/web.map", "maps/..data/web.map")
        os.symlink("..data/web.map", "maps/web.map")
        self.assert_writes(STREAMS, "--maps maps in")

    def test_a_map_cant_be_a_pipe(self):
        os.mkfifo("maps/piped.map")
        self.assert_refused("--maps maps in", "piped.map: it isn't a regular file", timeout=20)

    def test_running_out_of_descriptors_leaves_no_streams_in_the_way_of_the_next_run(self):
        write_files({f"many/{n}.map": f"0 {n} 1\n" for n in range(1, 301)})
        expect_exit(3, "--maps many --out out in", "too many files are open", max_files=128)
        self.assertEqual(files_in("out"), {})

    def test_help(self):
        self.assertIn(b"usage", expect_exit(0, "--help").stdout)


class MapsFolders(InOwnFolder):
    files = {"in": "type=SYSCALL uid=100033\n"}

    def test_comments_and_other_files_are_ignored_and_so_is_standard_input_beside_a_file(self):
        write_files({
            "maps/web.map": "# people\r\n1000\t5000 10 # staff\r\n\r\n0 4000 01000",
            "maps/web.map~": "not a map\n",
            "maps/db.uidmap": "0 100000 65536\n",
            "audit.log": "type=SYSCALL auid=0 uid=999 euid=1000 suid=1009 fsuid=1010\n",
        })
        web = b"type=SYSCALL auid=4000 uid=4999 euid=5000 suid=5009 fsuid=65534 orig_fsuid=1010\n"
        self.assert_writes({"web.log": web}, "--maps maps audit.log", input=b"type=SYSCALL uid=1\n")

    def test_a_new_viewer_gets_no_stream_if_another_has_one_already(self):
        write_files({"maps/app.uid_map": "0 100000 65536\n", "maps/web.map": "0 4000 1000\n"})
        write_files({"out/web.log": "earlier\n"})
        expect_exit(3, "--maps maps --out out in", "web.log")
        self.assertEqual(files_in("out"), {"web.log": b"earlier\n"})

    def test_a_range_that_reaches_the_unset_id_is_refused(self):
        write_files({"maps/db.map": "1000 0 1\n", "maps/web.uid_map": "0 4294967290 6\n"})
        self.assert_refused("--maps maps in", "0 4294967290 6")

    def test_a_folder_with_no_maps_is_refused(self):
        write_files({"maps/web.txt": "0 100000 65536\n", "maps/.map": "0 100000 65536\n"})
        self.assert_refused("--maps maps in", "NAMESPACE.uid_map")

    def test_missing_input_is_named(self):
        write_files({"maps/web.uid_map": "0 100000 65536\n"})
        self.assert_refused("--maps maps missing.log", "missing.log", input=b"type=SYSCALL uid=100033\n")


class ReadmeExamples(InOwnFolder):
    """The maps are padded, as the kernel's own are."""

    files = {
        "maps/web.uid_map": "         0     100000      65536\n",
        "maps/web.gid_map": "         0     200000      65536\n",
        "on_host": "type=SYSCALL auid=4294967295 uid=100033 gid=200033 egid=0\n",
        "by_admin": "type=SYSCALL auid=700001 uid=100033 euid=700002 gid=700001\n",
    }

    def test_a_containers_two_maps(self):
        web = b"type=SYSCALL auid=4294967295 uid=33 gid=33 egid=65534 orig_egid=0\n"
        self.assert_writes({"web.log": web}, "--maps maps on_host")

    def test_a_list_of_users_isnt_taken_for_the_input_wherever_it_comes(self):
        web = b"type=SYSCALL auid=700001 uid=33 euid=65534 orig_euid=700002 gid=65534 orig_gid=700001\n"
        self.assert_writes({"web.log": web}, "--maps maps --keep-users 700001,700003 by_admin")
        self.assert_writes({"web.log": web}, "--keep-users=700003 by_admin --keep-users 700001 --maps maps")

    def test_a_bad_list_after_a_good_one_is_refused(self):
        self.assert_refused("--maps maps --keep-users 700001 --keep-users 700003,admin by_admin", '"700003,admin"')


if __name__ == "__main__":
    unittest.main()
