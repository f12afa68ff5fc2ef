# Reviews

Each says what was seen at its commit. All that these two found has since been mended or settled, and
README.md and NOTES.md say what holds today.

## 2027-01-08, of 80b32dc

Two small bugs, both against NOTES.md. Neither leaves a note hanging or changes a replay.

### Bugs

**1. A free voice can go to the younger of two cousins.** With `old` and `young` as copies of `sleep`:

    bash -c '(sleep 2; ./young 4; :) & (sleep 1; ./old 5; :) & sleep 3 & wait' &
    sleep 0.3; treeplay play $! take.jsonl --voices 4

- Right: when `sleep 3` exits, voice 4 goes to `old`. Both are folded grandchildren of the shell,
  `old` started a second earlier, and NOTES.md gives a free voice to the process "that's fewest
  generations from the shell, and among those to the oldest".
- Seen: voice 4 goes to `young`, and `old` is never heard in a voice of its own.

**2. Processor time can be heard twice, if a subreaper collects a zombie.** Play S, which has set
`PR_SET_CHILD_SUBREAPER` (as `tini -s` does) and waits for any child. Its child is Q, Q's is P, and
P's is C. C is busy for 1.5 s and exits. Two seconds later P exits without waiting for it, so S
collects it. Q lives on.

- Right: S stays idle, as it does if P waits for C. C's time was heard in C's voice, and NOTES.md
  says "Time that was heard isn't heard again, however long the child was a zombie".
- Seen: S swells for about a second. Its notes were `4750/64 5000/72 5500/69` (milliseconds/velocity),
  against `4750/56 5500/68` when P waits. README.md's Limits say that treeplay guesses who waited, but
  only that time may then go unheard.

### For the owner to decide

Each was seen, and may be as intended.

- **Ctrl-C on a pipeline leaves notes hanging.** At a prompt, `treeplay play … --output hex | cat > out`
  left `out` ending on a note-on, since Ctrl-C ends `cat` first. A program that forwards MIDI would
  leave its instrument sounding. Ctrl-Z did the same while stopped. README.md warns of Ctrl-Z in a
  pipeline, but never names Ctrl-C there.
- **Ctrl-Z with no shell behind it freezes the terminal.** Run as a terminal's own command, as
  `xterm -e` or `ssh -t` would, `play` and `replay` stop with nobody to type `fg`. Ctrl-C and Ctrl-\
  then do nothing. `sleep` ignores Ctrl-Z there. Should treeplay?
- **Slow readings stretch live notes and thin the music, with no warning.** At the default tempo, a
  family with 16,000 open files held a note for 0.75 s, where a beat is 0.5 s. With 72,000 it was 1 s,
  and idle voices played about a third of their notes. The score and the replay show the shorter
  lengths, so they don't sound as the take did.
- **A range can merge notes on a shared channel,** which is the open question in NOTES.md. A take of
  seven voices with `--channels 1` had 207 note-ons, and 187 with `--range 48-72`.
- **Idle twins sound the same more often than "very rarely" suggests.** Of 15 idle twins, two or more
  played just the same notes for 11 of 12 common names. The fourth and fifth `bash` or `python3` always
  do. No busy twins did.

### What else was tried, and found right

- 600 random recordings of all three versions, with pauses, gaps, odd names, repeated pids and the
  largest numbers, in random ranges and channels. Hex, MIDI and exports matched a separate model
  that worked from the text score. Also the edges and misspellings of `--range`.
- Every signal but SIGKILL and SIGSTOP sent to `play`, and 96 random runs of SIGTSTP and SIGCONT, half
  with SIGSTOP too. Each take matched its replay, except after the signals that README.md lists.
- 16 takes of 45 s beside 24 loops that fork, exec from threads and end their main threads.
- Recordings that were cut short, doubled, given CR LF or a blank line, piped in, or reached by links.
- Output that was closed or full, a limit on file size, a dangling link and a 255-byte name for OUT,
  six exports to one name at once, and Ctrl-C during an export from a file or a pipe.
- Families of 30,000, deep and wide, and a four-hour take. No `--fast` replay or export took 5 s.

Not tried: a real synthesizer, a stalled disk or a power cut.

## 2027-01-08, a second review, of a14e7df

This looked where the first didn't, above all at how pipes sound. It found two bugs there. Neither
leaves a note hanging or changes a replay. The code is as it was, so the two above still stand.

### Bugs

**1. A pipe into a loop stops taking turns once an earlier job has exited, and its reader can go
unheard.** Save this as loop.sh, and run `bash loop.sh & treeplay play $! take.jsonl`:

    sleep 1 &
    perl -e '$|=1; select $x,$x,$x,1.8; for (1..5) { print "x\n"; sleep 4 }' |
      while read l; do sleep 2; done

- Right: `perl` (voice 3) and the loop (voice 4) play alternate bars, as they do without the first
  line. One pipe joins them throughout, and README.md says that they "take a bar each in turn".
- Seen: `perl` played in all eleven bars. In three runs of four, the loop played no note in 22 s, and
  nor did its five `sleep`s. In the fourth, the loop played just the first note of each later bar.
- It needs no careful timing. With `sleep 0.5 & vmstat -n 1 20 | while read l; do sleep 0.5; done`,
  `vmstat` had a note in every bar. Without the first `sleep`, it kept to its own.

**2. Readings that take under a beat can silence an idle pipeline.** Play a shell that runs
`cat | grep x`, with no input yet, beside five processes with 16,000 open files each. At the default
tempo, that gave a reading at every fourth step: 0, 4, 8 and so on.

- Right: `cat` and `grep` are heard in their bars, if thinly. README.md says that "readings that take
  under a beat leave idle voices heard".
- Seen: in three runs of four, `cat` played one note in 20 s and `grep` none, while voices with no pipe
  played on. In the fourth, they came in after 10 s, when the readings moved to steps 82, 86, 90.

### For the owner to decide

Each was seen, and may be as intended.

- **An idle answer can be just the same as its call.** In `sed s/a/b/ | sed s/c/d/`, each voice plays
  pitch 60 twice in its bar, at the same steps and velocity. In made-up recordings, 9 of 400 pairs of
  common names matched, such as `sort | less`. A child can match its parent too: while
  `x=$(sha256sum)` waits for input, the shell plays 65 twice and the child 77, and only memory makes
  that octave. Is rule 6 about the whole phrase, or about what's heard of it?
- **treeplay can be its own shell, and then plays until it's signaled.** In
  `bash -c 'sleep 1 & sleep 0.1; treeplay play $$ take.jsonl'`, bash execs its last command. Voice 1
  is then `treeplay`, though NOTES.md says that it leaves itself out. Should it refuse its own pid?

### What else was tried, and found right

- A 20-minute take at tempo 299. It didn't drift, its memory, threads and open files stayed level, and
  its 24,322 lines matched the replay.
- An interactive bash: Ctrl-Z, `bg` and `fg` of a pipeline, process substitution, a coprocess, a
  pipeline of ten in eight voices, and one whose first program exits. Each matched its replay.
- A full core at tempos 60, 250 and 300, loops of commands that take 20 to 400 ms, 100,000 inotify
  watches, and live names with parentheses, newlines, escapes or bad UTF-8.
- Starting with one core, few descriptors, a small stack, no environment or every signal blocked.
- A recording that's renamed during `play`, or followed by `tail -f` into a replay. If it's removed
  or replaced, `play` plays on, and then says so and exits with 1.
- Paths such as `-`, `new/` and `link/../x`, or not in UTF-8. Lines of NULs, deep JSON and huge
  numbers. A nonblocking output, and signals during `--fast` or while a replay's input is stalled.

Not tried: a real synthesizer, a stalled disk, a power cut, or another user's processes.
