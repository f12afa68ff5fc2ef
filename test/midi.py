#!/usr/bin/env python3
"""Tries the built program's MIDI, $PROGRAM, with a real terminal, a named pipe and a long take."""
import os
import pty
import resource
import signal
import subprocess

from helpers import PROGRAM, reset_signals, wait_for, write_busy_take


def contents(path):
    with open(path, "rb") as file:
        return file.read()


def wait_for_status(what, path):
    """Returns the exit status that the shell is to write to a new file."""
    return int(wait_for(what, lambda: os.path.exists(path) and contents(path)))


def check_every_key_released(raw):
    assert raw and len(raw) % 3 == 0
    down = set()
    for status, pitch in zip(raw[::3], raw[1::3]):
        key = (status & 15, pitch)
        assert status >> 4 == (8 if key in down else 9), key
        down ^= {key}
    assert not down, down


def replayed(take, *options):
    return subprocess.check_output(
        [PROGRAM, "replay", take, "--fast", "--output=midi", "--channels=1", *options])


def exported(take, *options):
    assert subprocess.check_output([PROGRAM, "export", take, f"{take}.mid", "--channels=1", *options]) == b""
    file, at, events = contents(f"{take}.mid"), 29, bytearray()
    os.remove(f"{take}.mid")
    assert int.from_bytes(file[18:22], "big") == len(file) - 22
    while at < len(file):
        while file[at] >= 0x80:
            at += 1
        events += file[at + 1:at + 4]
        at += 4
    assert events.endswith(b"\xff\x2f\0")
    return events[:-3]


def a_synthesizer_on_a_named_pipe_hears_the_endings_at_ctrl_z():
    """This is README.md's recipe, typed at a terminal, with cat as the synthesizer."""
    shell, terminal = pty.fork()
    if shell == 0:
        os.execlp("env", "env", "HISTFILE=", "bash", "--norc", "-i")
    try:
        os.write(terminal, b'"$PROGRAM" play $$ refused --output midi; echo $? > status\n')
        assert wait_for_status("the refusal", "status") == 2
        assert not os.path.exists("refused")

        os.write(terminal, b"for i in 1 2 3 4 5 6; do sleep 100 & done\n"
                           b"mkfifo notes; cat < notes > heard &\n"
                           b'"$PROGRAM" play $$ live --output midi --channels 1 > notes\n')
        wait_for("some notes", lambda: os.path.exists("heard") and len(contents("heard")) > 60)
        os.write(terminal, b"\x1a" b"echo $? > stopped\n")
        assert wait_for_status("it to stop", "stopped") == 128 + signal.SIGSTOP
        wait_for("the endings", lambda: contents("heard") == replayed("live"))
        so_far = contents("heard")
        check_every_key_released(so_far)

        os.write(terminal, b"fg\n")
        wait_for("more notes", lambda: len(contents("heard")) > len(so_far) + 60)
        os.write(terminal, b"\x03" b"echo $? > ended\n")
        assert wait_for_status("it to end", "ended") == 128 + signal.SIGINT
        wait_for("the last endings", lambda: contents("heard") == replayed("live"))
        check_every_key_released(contents("heard"))
        assert exported("live") == contents("heard")
    finally:
        os.kill(shell, signal.SIGHUP)  # The shell passes this on to its jobs.
        os.close(terminal)
        os.waitpid(shell, 0)


def a_long_take_is_exported_whole_or_not_at_all():
    write_busy_take("long", version=3, tempo=120, voices=16, minutes=60)
    raw = replayed("long")
    check_every_key_released(raw)
    assert exported("long") == raw

    narrow = replayed("long", "--range=48-59")
    check_every_key_released(narrow)
    assert set(narrow[1::3]) == {48 + pitch % 12 for pitch in raw[1::3]}
    assert exported("long", "--range=48-59") == narrow

    os.mkdir("empty")
    limited = subprocess.run(
        [PROGRAM, "export", "long", "empty/out"], stderr=subprocess.PIPE,
        preexec_fn=lambda: resource.setrlimit(resource.RLIMIT_FSIZE, (1000, 1000)))
    assert limited.returncode == 1 and b"too large" in limited.stderr and not os.listdir("empty")

    # A signal to a whole pipeline also ends the input, which mustn't pass for the take's end.
    exporter = subprocess.Popen([PROGRAM, "export", "/dev/stdin", "empty/out"], stdin=subprocess.PIPE)
    exporter.stdin.writelines(contents("long").splitlines(keepends=True)[:2000])
    exporter.stdin.flush()
    exporter.send_signal(signal.SIGINT)
    exporter.stdin.close()
    assert exporter.wait(30) == -signal.SIGINT and not os.listdir("empty")


reset_signals()
a_synthesizer_on_a_named_pipe_hears_the_endings_at_ctrl_z()
a_long_take_is_exported_whole_or_not_at_all()
