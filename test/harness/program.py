"""Runs the built program for the scripts in test/, and patches, finds and kills its library."""

import os
import pathlib
import shutil
import signal
import subprocess
import time

PROGRAM = os.environ["PROGRAM"]

# How many seconds anything may take, even on a slow and busy machine.
TIMEOUT = 300


def patched_program(patch):
    """Returns a copy of the program with some Python added to the end of its library.

    It's large, so a script has just one copy, and each patch replaces the one before.
    """
    program = os.path.abspath("patched_main")
    if not os.path.exists(program):
        shutil.copy(PROGRAM, program)
        shutil.copytree(f"{PROGRAM}.foreign", f"{program}.foreign")
    [sound], [library] = (pathlib.Path(f"{each}.foreign").glob("*/project/idmap.py") for each in [PROGRAM, program])
    library.write_text(sound.read_text() + patch)
    shutil.rmtree(library.parent / "__pycache__", ignore_errors=True)
    return program


def write_files(files, folder="."):
    """Takes each file's path and text, and makes any folders that are missing."""
    for name, text in files.items():
        path = pathlib.Path(folder, name)
        path.parent.mkdir(parents=True, exist_ok=True)
        path.write_text(text)


def files_in(folder):
    """Returns each file's name and bytes."""
    return {path.name: path.read_bytes() for path in pathlib.Path(folder).glob("*")}


def command_line(program, arguments, max_files):
    limit = ["sh", "-c", f'ulimit -n {max_files} && exec "$@"', "sh"] if max_files else []
    return [*limit, program, *arguments.split()]


def expect_exit(code, arguments, saying="", program=PROGRAM, max_files=None, timeout=TIMEOUT, **options):
    """Runs the program to its end, and returns what it printed. `options` are for subprocess.run."""
    command = command_line(program, arguments, max_files)
    ending = subprocess.run(command, capture_output=True, timeout=timeout, **options)
    check_ending((ending.returncode, ending.stderr.decode()), code, saying)
    return ending


def children(pid):
    return [int(child) for child in subprocess.run(["pgrep", "-P", str(pid)], capture_output=True).stdout.split()]


def state(pid):
    """Returns T for a process that's paused, and none for one that has gone."""
    try:
        return pathlib.Path(f"/proc/{pid}/stat").read_text().rpartition(") ")[2][0]
    except (FileNotFoundError, ProcessLookupError):
        return None


class Run:
    """A run that's in progress, in a process group of its own. It's killed if it outlasts its `with`."""

    def __init__(self, arguments, stdin=subprocess.PIPE, program=PROGRAM, folder=".", max_files=None):
        command = command_line(program, arguments, max_files)
        self.process = subprocess.Popen(command, cwd=folder, stdin=stdin, stderr=subprocess.PIPE, process_group=0)

    def __enter__(self):
        return self

    def __exit__(self, *_):
        with self.process:
            self.signal_whole_job(signal.SIGKILL)

    def has_ended(self):
        return self.process.poll() is not None

    def wait_until(self, is_done):
        """It also returns if the run ends."""
        deadline = time.monotonic() + TIMEOUT
        while not (self.has_ended() or is_done()):
            assert time.monotonic() < deadline, "gave up waiting"
            time.sleep(0.02)

    def ending(self):
        """Waits for the run to end, and returns its exit code and its messages."""
        return self.process.wait(TIMEOUT), self.process.stderr.read().decode()

    def expect_running(self):
        assert not self.has_ended(), "it exited with %d: %s" % self.ending()

    def expect_exit(self, code, saying=""):
        check_ending(self.ending(), code, saying)

    def libraries(self):
        """The program's child is the process that starts the library, and the library is that one's child."""
        return [library for starter in children(self.process.pid) for library in children(starter)]

    def is_library_paused(self):
        return any(state(library) == "T" for library in self.libraries())

    def signal_library(self, number):
        self.expect_running()
        [library] = self.libraries()
        os.kill(library, number)
        return library

    def kill_library(self):
        library = self.signal_library(signal.SIGKILL)
        self.wait_until(lambda: state(library) is None)

    def signal_whole_job(self, number):
        if not self.has_ended():
            os.killpg(self.process.pid, number)


def check_ending(ending, code, saying):
    actual_code, messages = ending
    assert actual_code == code, f"expected exit code {code}, but got {actual_code}: {messages}"
    assert saying in messages, f"expected {saying!r}, but got: {messages}"
