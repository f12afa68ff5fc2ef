#!/usr/bin/env python3
"""Checks that Ctrl-Z stops the built program, $PROGRAM, just where it stops an ordinary one."""
import contextlib
import itertools
import json
import os
import pty
import signal
import subprocess

from helpers import PROGRAM, reset_signals, state_of, wait_for, write_busy_take


def score():
    with open("score") as file:
        return file.read()


def is_silent():
    text = score()
    return text.count(" on ") == text.count(" off ")


def wait_for_notes(what, count):
    goal = score().count(" on ") + count
    wait_for(what, lambda: score().count(" on ") >= goal)


def a_terminals_own_command_plays_on_until_ctrl_c(launcher, arguments, take):
    reader, writer = os.pipe()
    leader, terminal = pty.fork()
    if leader == 0:
        os.dup2(writer, 1)
        command = [*launcher, PROGRAM, *arguments, take]
        os.execvp(command[0], command)
    os.close(writer)
    with open("score", "w") as output:
        synthesizer = subprocess.Popen(["cat"], stdin=reader, stdout=output)
    os.close(reader)
    try:
        wait_for_notes("a note", 1)
        for _ in range(2):
            os.write(terminal, b"\x1a")
            wait_for_notes(f"{launcher + arguments} to play on after Ctrl-Z", 5)
        os.write(terminal, b"\x03")
        synthesizer.wait(30)
    finally:
        with contextlib.suppress(ProcessLookupError):
            os.killpg(leader, signal.SIGKILL)
        _, status = os.waitpid(leader, 0)
        os.close(terminal)
    assert os.waitstatus_to_exitcode(status) == -signal.SIGINT, status
    assert is_silent(), score()
    with open(take) as recording:
        assert not any(json.loads(line).get("follows_pause") for line in recording)


def become_session(new_groups, has_peer, report):
    """Becomes a session's leader with a line of descendants, each of which may start a new group.

    The last is treeplay. An ordinary `sleep` in its group is its own child or else, as a peer in a
    pipeline would be, the leader's. Each process reports its pid in order, with that one last.
    """
    os.setsid()
    joined_reader, joined_writer = os.pipe()
    for depth, is_new_group in enumerate(new_groups):
        os.write(report, b"%d\n" % os.getpid())
        if os.fork() != 0:
            if has_peer and depth == 0:
                start_sleep(int(os.read(joined_reader, 99)), report)
            os.execvp("sleep", ["sleep", "60"])
        if is_new_group:
            os.setpgrp()
    os.write(report, b"%d\n" % os.getpid())
    if has_peer:
        os.write(joined_writer, b"%d" % os.getpgrp())
    else:
        start_sleep(os.getpgrp(), report)
    os.dup2(os.open("score", os.O_WRONLY | os.O_CREAT | os.O_TRUNC), 1)
    os.execv(PROGRAM, [PROGRAM, "replay", "busy"])


def start_sleep(group, report):
    os.write(report, b"%d\n" % os.posix_spawnp("sleep", ["sleep", "60"], os.environ, setpgroup=group))


def it_stops_just_where_sleep_does(new_groups, has_peer, departed):
    """The ancestor at the depth `departed`, if any, exits once treeplay is playing."""
    case = f"{new_groups=}, {has_peer=}, {departed=}"
    reader, writer = os.pipe()
    if os.fork() == 0:
        become_session(new_groups, has_peer, writer)
    os.close(writer)
    with open(reader) as report:
        *ancestors, player, sleep = pids = [int(line) for line in report]
    try:
        wait_for_notes("a note", 1)
        if departed is not None:
            os.kill(ancestors[departed], signal.SIGKILL)
            wait_for("an ancestor to exit", lambda: state_of(ancestors[departed]) == "Z")
        wait_for("sleep to start", lambda: state_of(sleep) == "S")
        os.killpg(os.getpgid(player), signal.SIGTSTP)
        wait_for("sleep to take the signal", lambda: state_of(sleep) in "ST")
        stops = state_of(sleep) == "T"
        if stops:
            wait_for(f"it to stop, with {case}", lambda: state_of(player) == "T")
            assert is_silent(), case
        else:
            wait_for_notes(f"it to play on, with {case}", 4)
        return stops
    finally:
        for pid in pids:
            with contextlib.suppress(ProcessLookupError):
                os.kill(pid, signal.SIGKILL)
        os.waitpid(pids[0], 0)
        wait_for("it to exit", lambda: state_of(player) == "Z")


reset_signals()
write_busy_take("busy", version=4, tempo=300, voices=1, minutes=1)
assert {False, True} == {it_stops_just_where_sleep_does(new_groups, has_peer, departed)
                         for depth in (1, 2, 3)
                         for new_groups in itertools.product((True, False), repeat=depth)
                         for has_peer in (False, True)
                         for departed in (None, *range(depth))}
for number, launcher in enumerate(([], ["sh", "-c", '"$@"; :', "sh"])):
    play = ["play", "--tempo=300", "--voices=1", str(os.getpid())]
    a_terminals_own_command_plays_on_until_ctrl_c(launcher, play, f"live-{number}")
    assert subprocess.check_output([PROGRAM, "replay", f"live-{number}", "--fast"], text=True) == score()
    a_terminals_own_command_plays_on_until_ctrl_c(launcher, ["replay"], "busy")
