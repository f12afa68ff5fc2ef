"""What the scripts that play live share. It has no #! line, so it isn't run as a test."""
import contextlib
import json
import os
import signal
import time

PROGRAM = os.environ["PROGRAM"]


def reset_signals():
    """Lets the players take these signals, even if the tests were started in the background."""
    for inherited in (signal.SIGINT, signal.SIGTSTP, signal.SIGHUP):
        signal.signal(inherited, signal.SIG_DFL)


def wait_for(what, condition, interval=0.01):
    """Returns the first true value of `condition`."""
    deadline = time.monotonic() + 30
    while not (found := condition()):
        assert time.monotonic() < deadline, f"timed out waiting for {what}"
        time.sleep(interval)
    return found


def state_of(pid):
    """Returns the letter for the state of a process's main thread, which is Z once it has ended."""
    with contextlib.suppress(FileNotFoundError, ProcessLookupError), open(f"/proc/{pid}/stat") as stat:
        return stat.read().rpartition(")")[2].split()[0]
    return "Z"


def write_busy_take(path, version, tempo, voices, minutes):
    """Each voice has a process that uses a full core, and so a note at every step."""
    with open(path, "w") as take:
        settings = {"tempo": tempo, "key": "c", "scale": "major", "voices": voices}
        print(json.dumps({"version": version, "settings": settings}), file=take)
        for step in range(4 * tempo * minutes):
            processes = [{"pid": pid, "started": 1, "parent": 0, "name": "yes",
                          "cpu_ms": step * 15_000 // tempo, "memory_kib": 1000}
                         for pid in range(1, voices + 1)]
            print(json.dumps({"step": step, "processes": processes}), file=take)
