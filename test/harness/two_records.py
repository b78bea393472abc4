"""Runs the built program on two records, and crashes its library once.

There's a class for each way to crash it. Each has `begin`, which returns once the run is under way or has been
refused, and then `crash`.
"""

import os
import pathlib
import tempfile

from .program import Run, files_in, patched_program, write_files

FIRST, SECOND = b"auid=700001 uid=100001\n", b"auid=700001 uid=100002\n"
STREAM = b"auid=700001 uid=1\nauid=700001 uid=2\n"

STAGES = ["start", "reload", "lookup"]

# Its library pauses at a stage if the maps folder asks it to.
PAUSING_PROGRAM = patched_program("""
import signal

def pause_at(stage):
    if os.path.exists(f"maps/pause_at_{stage}"):
        signal.raise_signal(signal.SIGSTOP)

def pausing(stage, method):
    return lambda *given: pause_at(stage) or method(*given)

pause_at("start")
IdMap.__init__ = pausing("reload", IdMap.__init__)
IdMap.translate = pausing("lookup", IdMap.translate)
""")


class TwoRecords(Run):
    """A run in a folder of its own. With `names_input`, its standard input is given as FILE."""

    def __init__(self, viewers=1, kept=1, max_files=None, names_input=False):
        self.folder = pathlib.Path(tempfile.mkdtemp(dir="."))
        self.names = [f"c{number:04}" for number in range(viewers)]
        write_files({f"maps/{name}.uid_map": "0 100000 65536\n" for name in self.names}, self.folder)

        listed = ",".join(str(700001 + number) for number in range(kept))
        arguments = f"--maps maps --out out --keep-users {listed} {'/dev/stdin' if names_input else ''}"
        self.stdin = self.open_stdin()
        super().__init__(arguments, self.stdin, PAUSING_PROGRAM, self.folder, max_files)

    def __exit__(self, *failure):
        with self.stdin:
            super().__exit__(*failure)

    def ask_for_pause(self, stage):
        (self.folder / "maps" / f"pause_at_{stage}").touch()

    def wait_for_pause(self, stage):
        self.wait_until(self.is_library_paused)
        self.expect_running()
        (self.folder / "maps" / f"pause_at_{stage}").unlink()

    def kill_library(self, then_pause_at=None):
        """The library that takes its place can be asked to pause at one of STAGES."""
        if then_pause_at:
            self.ask_for_pause(then_pause_at)
        super().kill_library()

    def expect_both_records(self):
        self.expect_exit(0)
        assert files_in(self.folder / "out") == {f"{name}.log": STREAM for name in self.names}

    def expect_refusal(self):
        """The run has to have read no input, and left no stream behind."""
        self.expect_exit(3, saying="too many files are open")
        assert self.stdin.read(len(FIRST)) == FIRST and files_in(self.folder / "out") == {}


class Piped(TwoRecords):
    """The records come through a pipe, one at a time."""

    def open_stdin(self):
        reading_end, writing_end = os.pipe()
        self.pipe = open(writing_end, "wb", buffering=0)
        return open(reading_end, "rb", buffering=0)

    def __exit__(self, *failure):
        self.pipe.close()
        super().__exit__(*failure)

    def begin(self):
        self.pipe.write(FIRST)
        last = self.folder / "out" / f"{self.names[-1]}.log"
        self.wait_until(lambda: last.exists() and last.stat().st_size > 0)

    def send_second(self):
        self.pipe.write(SECOND)
        self.pipe.close()

    def expect_refusal(self):
        self.pipe.close()
        super().expect_refusal()


class CrashWhileIdle(Piped):
    """The library is killed before it's asked about the second record."""

    def crash(self, then_pause_at=None):
        self.kill_library(then_pause_at)
        self.send_second()


class CrashInLookup(Piped):
    """The library is killed as it looks up the second record."""

    def crash(self, then_pause_at=None):
        self.ask_for_pause("lookup")
        self.send_second()
        self.wait_for_pause("lookup")
        self.kill_library(then_pause_at)


class CrashInFile(TwoRecords):
    """Both records are in a file before the run starts, and the library is killed in its first lookup."""

    def open_stdin(self):
        self.ask_for_pause("lookup")
        (self.folder / "records").write_bytes(FIRST + SECOND)
        return open(self.folder / "records", "rb", buffering=0)

    def begin(self):
        self.wait_until(self.is_library_paused)

    def crash(self):
        self.wait_for_pause("lookup")
        self.kill_library()
