#!/usr/bin/env python3
"""Plays real processes with the built program, $PROGRAM, and checks each score and its replay."""
import contextlib
import fcntl
import json
import os
import signal
import subprocess
import sys
import time

from helpers import PROGRAM, reset_signals, state_of, wait_for

C_MINOR_PENTATONIC = {0, 3, 5, 7, 10}


class Show:
    """A shell that takes commands on its input, and a treeplay that follows it."""

    def __init__(self, name, voices=8, tempo=120, launcher=()):
        self.take, self.score, self.voices = f"{name}.jsonl", f"{name}.score", voices
        self.step_ms = 60_000 // (4 * tempo)
        self.shell = subprocess.Popen(
            ["bash"], stdin=subprocess.PIPE, text=True, bufsize=1, start_new_session=True)
        with open(self.score, "w") as score:
            self.player = subprocess.Popen(
                [*launcher, PROGRAM, "play", str(self.shell.pid), self.take,
                 f"--voices={voices}", f"--tempo={tempo}"], stdout=score, preexec_fn=os.setpgrp)
        self.wait_for("the first note", self.notes)

    def type(self, command):
        print(command, file=self.shell.stdin)

    def readings(self):
        return [json.loads(line) for line in whole_lines(self.take)[1:]]

    def latest(self):
        return json.loads(whole_lines(self.take)[-1])["processes"]

    def notes(self, name=None):
        """Returns the step and pitch of each note that has started."""
        starts = [line.split() for line in whole_lines(self.score) if " on " in line]
        return [(int(w[0]) // self.step_ms, int(w[3])) for w in starts if name in (None, w[6])]

    def wait_for(self, what, condition):
        """Fails at once if treeplay exits first. It seldom looks, since a crowd's take is long."""
        def is_met():
            if condition():
                return True
            assert self.player.poll() is None, f"treeplay exited before {what}"
            return False

        wait_for(what, is_met, interval=0.1)

    def is_stopped(self):
        return state_of(self.player.pid) == "T"

    def check_ending(self, exit_code):
        assert self.player.wait(30) == exit_code, self.player.returncode
        sounding, previous_ms = {}, 0
        for line in whole_lines(self.score):
            ms, kind, voice, pitch = line.split()[:4]
            assert int(ms) % self.step_ms == 0 and int(ms) >= previous_ms, line
            assert int(pitch) % 12 in C_MINOR_PENTATONIC and 1 <= int(voice) <= self.voices, line
            if kind == "on":
                assert voice not in sounding, line
                sounding[voice] = pitch
            else:
                assert sounding.pop(voice) == pitch, line
            previous_ms = int(ms)
        assert not sounding, sounding
        with open(self.score, "rb") as score:
            assert subprocess.check_output([PROGRAM, "replay", self.take, "--fast"]) == score.read()


def whole_lines(path):
    with open(path) as file:
        return file.read().split("\n")[:-1]


@contextlib.contextmanager
def performing(name, **options):
    show = Show(name, **options)
    try:
        yield show
    finally:
        show.player.kill()
        with contextlib.suppress(ProcessLookupError):
            os.killpg(show.shell.pid, signal.SIGKILL)
        show.shell.wait()
        show.player.wait()


def a_pipeline_takes_turns_and_ends_with_the_shell():
    with performing("pipeline") as show:
        show.type("yes | cat > /dev/null &")
        show.type("sleep 100 < /dev/null &")
        show.wait_for("both ends to be busy",
                      lambda: len(show.notes("yes")) > 10 and len(show.notes("cat")) > 10)
        by_name = {process["name"]: process for process in show.latest()}
        assert set(by_name["yes"]["writes"]) & set(by_name["cat"]["reads"])
        assert not by_name["sleep"]["reads"], "/dev/null isn't a pipe"
        assert by_name["yes"]["cpu_ms"] > 0
        show.type("exit")
        show.check_ending(0)

        # Either end may be seen alone at first, before the other has started.
        turns = [{step // 16 % 2 for step, _ in show.notes(name)[2:]} for name in ("yes", "cat")]
        assert turns in ([{0}, {1}], [{1}, {0}]), turns


def a_loop_of_brief_commands_is_heard_through_its_shell():
    with performing("loop") as show:
        show.type("while [ $SECONDS -lt 100 ]; do sha256sum $BASH > /dev/null; done")

        # The loop may not get a whole core here, so the scenes in src/ have the exact numbers.
        def has_busy_bar():
            bars = [step // 16 for step, _ in show.notes("bash")]
            return any(bars.count(bar) >= 10 for bar in bars)

        show.wait_for("a busy bar", has_busy_bar)
        assert show.latest()[0]["waited_ms"] > show.latest()[0]["cpu_ms"]
        os.killpg(show.shell.pid, signal.SIGKILL)
        show.check_ending(0)


def memory_and_stops_are_heard():
    with performing("memory") as show:
        show.type("dd if=/dev/zero bs=200M count=1 2> /dev/null | sleep 100 &")
        show.wait_for("a deep note", lambda: any(pitch < 60 for _, pitch in show.notes("dd")))
        pid = next(process["pid"] for process in show.latest() if process["name"] == "dd")
        os.kill(pid, signal.SIGSTOP)
        show.wait_for("the stop", lambda: any(process["is_stopped"] for process in show.latest()))
        show.player.send_signal(signal.SIGTERM)
        show.check_ending(-signal.SIGTERM)


def a_program_that_outlives_its_main_thread_is_still_heard_in_full():
    with open("worker.py", "w") as script:
        script.write("import ctypes, threading, time\n"
                     "ballast = b'x' * (200 << 20)\n"
                     "threading.Thread(target=time.sleep, args=[100]).start()\n"
                     "ctypes.CDLL(None).pthread_exit(None)\n")
    with performing("threads") as show:
        show.type(f"'{sys.executable}' worker.py | sleep 100 &")
        show.wait_for("the pipeline", lambda: len(show.latest()) == 3)
        pid = show.latest()[1]["pid"]
        show.wait_for("its main thread to end", lambda: state_of(pid) == "Z")
        count = len(show.readings())
        show.wait_for("a fresh reading", lambda: len(show.readings()) > count + 1)
        _, worker, reader = show.latest()
        assert worker["memory_kib"] > 200 << 10, worker
        assert set(worker["writes"]) & set(reader["reads"]), worker
        os.kill(pid, signal.SIGSTOP)
        show.wait_for("the stop", lambda: show.latest()[1]["is_stopped"])
        show.player.send_signal(signal.SIGTERM)
        show.check_ending(-signal.SIGTERM)


def a_second_ctrl_c_waits_for_the_endings():
    for first in (signal.SIGINT, signal.SIGTERM):
        with performing(f"twice-{first.name}", tempo=20) as show:
            show.player.send_signal(first)
            time.sleep(0.25)
            show.player.send_signal(signal.SIGINT)
            show.check_ending(-first)


def other_fatal_signals_end_the_notes():
    for fatal in (signal.SIGUSR1, signal.SIGALRM, signal.SIGPROF, signal.SIGRTMAX):
        with performing(fatal.name) as show:
            show.player.send_signal(fatal)
            show.check_ending(-fatal)


def signals_that_were_ignored_at_the_start_stay_ignored():
    with performing("nohup", launcher=["sh", "-c", 'trap "" INT HUP TSTP; exec "$@"', "sh"]) as show:
        show.player.send_signal(signal.SIGINT)
        show.player.send_signal(signal.SIGHUP)
        show.player.send_signal(signal.SIGTSTP)
        show.wait_for("more notes", lambda: len(show.notes()) > 2)
        show.type("exit")
        show.check_ending(0)


def a_signal_ends_it_even_if_the_synthesizer_has_stopped_reading():
    reader, writer = os.pipe()
    os.write(writer, bytes(fcntl.fcntl(writer, fcntl.F_GETPIPE_SZ)))
    player = subprocess.Popen([PROGRAM, "play", str(os.getpid()), "stuck.jsonl"], stdout=writer)
    try:
        wait_for("a reading",
                 lambda: os.path.exists("stuck.jsonl") and len(whole_lines("stuck.jsonl")) >= 2,
                 interval=0.1)
        player.send_signal(signal.SIGTERM)
        assert player.wait(30) == -signal.SIGTERM, player.returncode
    finally:
        player.kill()
        os.close(reader)
        os.close(writer)


def a_player_comes_back_on_the_beat_after_sigstop():
    with performing("sigstop") as show:
        show.player.send_signal(signal.SIGSTOP)
        time.sleep(1)
        show.player.send_signal(signal.SIGCONT)
        show.wait_for("more notes", lambda: len(show.notes()) > 3)
        steps = [reading["step"] for reading in show.readings()]
        assert max(later - earlier for earlier, later in zip(steps, steps[1:])) >= 6, steps
        show.player.send_signal(signal.SIGHUP)
        show.check_ending(-signal.SIGHUP)


def suspend_and_continue(show):
    count = len(show.notes("yes"))
    show.wait_for("busy voices", lambda: len(show.notes("yes")) > count + 12)
    show.player.send_signal(signal.SIGTSTP)
    show.wait_for("it to stop", show.is_stopped)
    assert len(whole_lines(show.score)) == 2 * len(show.notes()), "notes are still sounding"
    time.sleep(0.3)
    assert show.is_stopped()
    show.player.send_signal(signal.SIGCONT)


def ctrl_z_ends_the_notes_of_a_performance_and_of_its_replay():
    with performing("ctrl-z") as show:
        show.type("for i in 1 2 3; do yes > /dev/null & done")
        for _ in range(3):
            suspend_and_continue(show)
        os.killpg(show.shell.pid, signal.SIGKILL)
        show.check_ending(0)

        performed = show.notes()
        with open(show.score, "w") as score:
            show.player = subprocess.Popen(
                [PROGRAM, "replay", show.take], stdout=score, preexec_fn=os.setpgrp)
        suspend_and_continue(show)
        assert show.player.wait(30) == 0
        assert show.notes() == performed and len(whole_lines(show.score)) == 2 * len(performed)


def ctrl_z_stops_a_replay_that_is_waiting_for_its_recording():
    with performing("piped") as show:
        show.type("exit")
        show.check_ending(0)
        for options, lines_when_stopped in (([], 2), (["--fast"], 1)):
            with open(show.score, "w") as score:
                show.player = subprocess.Popen(
                    [PROGRAM, "replay", "/dev/stdin", *options],
                    stdin=subprocess.PIPE, stdout=score, text=True, preexec_fn=os.setpgrp)
            print(*whole_lines(show.take)[:2], sep="\n", file=show.player.stdin, flush=True)
            show.wait_for("the first note", show.notes)
            show.player.send_signal(signal.SIGTSTP)
            show.wait_for("it to stop", show.is_stopped)
            assert len(whole_lines(show.score)) == lines_when_stopped
            show.player.send_signal(signal.SIGCONT)
            show.player.stdin.close()
            assert show.player.wait(30) == 0 and len(whole_lines(show.score)) == 2


def killing_a_suspended_job_ends_it_promptly():
    for attempt in range(3):
        with performing(f"killed-{attempt}") as show:
            show.player.send_signal(signal.SIGTSTP)
            show.wait_for("it to stop", show.is_stopped)
            show.player.send_signal(signal.SIGTERM)
            show.player.send_signal(signal.SIGCONT)
            show.player.wait(4)  # After 5 s it would be cut off, with its recording unsynced.
            show.check_ending(-signal.SIGTERM)


def a_crowd_that_keeps_vanishing_is_folded():
    with performing("crowd", voices=4) as show:
        show.type("for i in $(seq 500); do sleep 100 & done")
        show.type("for i in 1 2; do while [ $SECONDS -lt 100 ]; do ls | cat > /dev/null; done & done")
        show.wait_for("the crowd", lambda: len(show.latest()) > 500)
        time.sleep(5)
        os.killpg(show.shell.pid, signal.SIGKILL)
        show.check_ending(0)


reset_signals()
a_pipeline_takes_turns_and_ends_with_the_shell()
a_loop_of_brief_commands_is_heard_through_its_shell()
memory_and_stops_are_heard()
a_program_that_outlives_its_main_thread_is_still_heard_in_full()
a_second_ctrl_c_waits_for_the_endings()
other_fatal_signals_end_the_notes()
signals_that_were_ignored_at_the_start_stay_ignored()
a_signal_ends_it_even_if_the_synthesizer_has_stopped_reading()
a_player_comes_back_on_the_beat_after_sigstop()
ctrl_z_ends_the_notes_of_a_performance_and_of_its_replay()
ctrl_z_stops_a_replay_that_is_waiting_for_its_recording()
killing_a_suspended_job_ends_it_promptly()
a_crowd_that_keeps_vanishing_is_folded()
