"""Runs the built program on two records, so that a script can crash its library between them."""

import os
import pathlib
import shutil
import signal
import subprocess
import tempfile
import time

FIRST, SECOND = b"auid=700001 uid=100001\n", b"auid=700001 uid=100002\n"
STREAM = b"auid=700001 uid=1\nauid=700001 uid=2\n"

MOMENTS = ["while idle", "in a lookup"]
STAGES = ["start", "reload", "lookup"]

# This is added to a copy of the library, which then pauses at a stage if the maps folder asks it to.
PAUSES = """
import signal

def pause_at(stage):
    if os.path.exists(f"maps/pause_at_{stage}"):
        signal.raise_signal(signal.SIGSTOP)

def pausing(stage, method):
    return lambda *given: pause_at(stage) or method(*given)

pause_at("start")
IdMap.__init__ = pausing("reload", IdMap.__init__)
IdMap.translate = pausing("lookup", IdMap.translate)
"""

PROGRAM = os.path.abspath("main")


def copy_program():
    shutil.copy(os.environ["PROGRAM"], PROGRAM)
    shutil.copytree(os.environ["PROGRAM"] + ".foreign", "main.foreign")
    [library] = pathlib.Path("main.foreign").glob("*/project/idmap.py")
    library.write_text(library.read_text() + PAUSES)
    shutil.rmtree(library.parent / "__pycache__", ignore_errors=True)


def children(pid):
    return [int(child) for child in subprocess.run(["pgrep", "-P", str(pid)], capture_output=True).stdout.split()]


def state(pid):
    """Returns T for a process that's paused, and none for one that has gone."""
    try:
        return pathlib.Path(f"/proc/{pid}/stat").read_text().rpartition(") ")[2][0]
    except (FileNotFoundError, ProcessLookupError):
        return None


class Run:
    """A run of the program, in a folder and a process group of its own.

    Its standard input is a pipe, or else a file that has both records, and then the library pauses in
    its first lookup. With `names_input`, that pipe or file is given as FILE.
    """

    def __init__(self, viewers=1, kept=1, max_files=None, from_file=False, names_input=False):
        self.folder = pathlib.Path(tempfile.mkdtemp(dir="."))
        self.names = [f"c{number:04}" for number in range(viewers)]
        (self.folder / "maps").mkdir()
        for name in self.names:
            (self.folder / "maps" / f"{name}.uid_map").write_text("0 100000 65536\n")

        listed = ",".join(str(700001 + number) for number in range(kept))
        command = [PROGRAM, "--maps", "maps", "--out", "out", "--keep-users", listed]
        if names_input:
            command.append("/dev/stdin")
        if max_files:
            command = ["sh", "-c", f'ulimit -n {max_files} && exec "$@"', "sh", *command]
        ends = [self.folder / "records"] * 2 if from_file else os.pipe()
        self.input, self.unread = open(ends[1], "wb", buffering=0), open(ends[0], "rb", buffering=0)
        if from_file:
            self.input.write(FIRST + SECOND)
            self.ask_for_pause("lookup")
        self.process = subprocess.Popen(
            command, cwd=self.folder, stdin=self.unread, stderr=subprocess.PIPE, process_group=0
        )

    def __enter__(self):
        return self

    def __exit__(self, *_):
        self.input.close()
        with self.process, self.unread:
            if not self.has_ended():
                os.killpg(self.process.pid, signal.SIGKILL)

    def has_ended(self):
        return self.process.poll() is not None

    def wait_until(self, is_done):
        """It also returns if the run ends."""
        deadline = time.monotonic() + 300
        while not (self.has_ended() or is_done()):
            assert time.monotonic() < deadline, "gave up waiting"
            time.sleep(0.02)

    def messages(self):
        return self.process.stderr.read().decode()

    def streams(self):
        return {path.stem: path.read_bytes() for path in self.folder.glob("out/*")}

    def libraries(self):
        """The program's child is the process that starts the library, and the library is that one's child."""
        return [library for starter in children(self.process.pid) for library in children(starter)]

    def send_first(self):
        self.input.write(FIRST)
        last = self.folder / "out" / f"{self.names[-1]}.log"
        self.wait_until(lambda: last.exists() and last.stat().st_size > 0)

    def send_second(self):
        self.input.write(SECOND)
        self.input.close()

    def kill_library(self):
        [library] = self.libraries()
        os.kill(library, signal.SIGKILL)
        self.wait_until(lambda: state(library) is None)

    def crash_at_second(self, moment, then_pause_at=None):
        """Kills the library before it's asked about the second record, or as it looks that up."""
        if moment == "in a lookup":
            self.ask_for_pause("lookup")
            self.send_second()
            self.wait_for_pause("lookup")
        if then_pause_at:
            self.ask_for_pause(then_pause_at)
        self.kill_library()
        if moment == "while idle":
            self.send_second()
        if then_pause_at:
            self.wait_for_pause(then_pause_at)

    def ask_for_pause(self, stage):
        (self.folder / "maps" / f"pause_at_{stage}").touch()

    def is_paused(self):
        return any(state(library) == "T" for library in self.libraries())

    def wait_for_pause(self, stage):
        self.wait_until(self.is_paused)
        assert not self.has_ended(), f"it exited with {self.process.returncode}: {self.messages()}"
        (self.folder / "maps" / f"pause_at_{stage}").unlink()

    def pause_whole_job(self):
        os.killpg(self.process.pid, signal.SIGSTOP)

    def resume(self):
        if not self.has_ended():
            os.killpg(self.process.pid, signal.SIGCONT)

    def expect_both_records(self):
        code = self.process.wait(300)
        assert code == 0, f"it exited with {code}: {self.messages()}"
        assert self.streams() == dict.fromkeys(self.names, STREAM)

    def expect_refusal(self):
        """The run has to have read no input, and left no stream behind."""
        code, messages = self.process.wait(300), self.messages()
        assert code == 3 and "too many files are open" in messages, f"it exited with {code}: {messages}"
        self.input.close()
        assert self.unread.read().startswith(FIRST) and self.streams() == {}
