#!/usr/bin/env python3
"""Checks that Ctrl-Z stops the built program, $PROGRAM, just where it stops an ordinary one."""
import contextlib
import json
import os
import pty
import signal
import subprocess
import time

PROGRAM = os.environ["PROGRAM"]


def wait_for(what, condition):
    deadline = time.monotonic() + 30
    while not condition():
        assert time.monotonic() < deadline, f"timed out waiting for {what}"
        time.sleep(0.01)


def score():
    with open("score") as file:
        return file.read()


def is_silent():
    text = score()
    return text.count(" on ") == text.count(" off ")


def wait_for_notes(what, count):
    goal = score().count(" on ") + count
    wait_for(what, lambda: score().count(" on ") >= goal)


def write_busy_take(path):
    """It has a note every 50 ms, for a minute."""
    with open(path, "w") as take:
        settings = {"tempo": 300, "key": "c", "scale": "major", "voices": 1}
        print(json.dumps({"version": 4, "settings": settings}), file=take)
        for step in range(1200):
            shell = {"pid": 1, "started": 1, "parent": 0, "name": "sh", "cpu_ms": 50 * step, "memory_kib": 1}
            print(json.dumps({"step": step, "processes": [shell]}), file=take)


def a_terminals_own_command_plays_on_until_ctrl_c(launcher, arguments, take):
    reader, writer = os.pipe()
    leader, terminal = pty.fork()
    if leader == 0:
        os.dup2(writer, 1)
        command = [*launcher, PROGRAM, *arguments, take]
        os.execvp(command[0], command)
    os.close(writer)
    with open("score", "w") as output:
        synthesizer = subprocess.Popen(["cat"], stdin=reader, stdout=output)
    os.close(reader)
    try:
        wait_for_notes("a note", 1)
        for _ in range(2):
            os.write(terminal, b"\x1a")
            wait_for_notes(f"{launcher + arguments} to play on after Ctrl-Z", 5)
        os.write(terminal, b"\x03")
        synthesizer.wait(30)
    finally:
        with contextlib.suppress(ProcessLookupError):
            os.killpg(leader, signal.SIGKILL)
        _, status = os.waitpid(leader, 0)
        os.close(terminal)
    assert os.waitstatus_to_exitcode(status) == -signal.SIGINT, status
    assert is_silent(), score()
    with open(take) as recording:
        assert not any(json.loads(line).get("follows_pause") for line in recording)


# The players inherit these, even if the tests were started in the background.
for inherited in (signal.SIGINT, signal.SIGTSTP, signal.SIGHUP):
    signal.signal(inherited, signal.SIG_DFL)

write_busy_take("busy")
for number, launcher in enumerate(([], ["sh", "-c", '"$@"; :', "sh"])):
    play = ["play", "--tempo=300", "--voices=1", str(os.getpid())]
    a_terminals_own_command_plays_on_until_ctrl_c(launcher, play, f"live-{number}")
    assert subprocess.check_output([PROGRAM, "replay", f"live-{number}", "--fast"], text=True) == score()
    a_terminals_own_command_plays_on_until_ctrl_c(launcher, ["replay"], "busy")
