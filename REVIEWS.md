# Reviews

## 2027-01-08, of 80b32dc

Two small bugs, both against NOTES.md. Neither leaves a note hanging or changes a replay.

### Bugs

**1. A free voice can go to the younger of two cousins.** With `old` and `young` as copies of `sleep`:

    bash -c '(sleep 2; ./young 4; :) & (sleep 1; ./old 5; :) & sleep 3 & wait' &
    sleep 0.3; treeplay play $! take.jsonl --voices 4

- Right: when `sleep 3` exits, voice 4 goes to `old`. Both are folded grandchildren of the shell,
  `old` started a second earlier, and NOTES.md gives a free voice to the process "that's fewest
  generations from the shell, and among those to the oldest".
- Seen: voice 4 goes to `young`, and `old` is never heard in a voice of its own.

**2. Processor time can be heard twice, if a subreaper collects a zombie.** Play S, which has set
`PR_SET_CHILD_SUBREAPER` (as `tini -s` does) and waits for any child. Its child is Q, Q's is P, and
P's is C. C is busy for 1.5 s and exits. Two seconds later P exits without waiting for it, so S
collects it. Q lives on.

- Right: S stays idle, as it does if P waits for C. C's time was heard in C's voice, and NOTES.md
  says "Time that was heard isn't heard again, however long the child was a zombie".
- Seen: S swells for about a second. Its notes were `4750/64 5000/72 5500/69` (milliseconds/velocity),
  against `4750/56 5500/68` when P waits. README.md's Limits say that treeplay guesses who waited, but
  only that time may then go unheard.

### For the owner to decide

Each was seen, and may be as intended.

- **Ctrl-C on a pipeline leaves notes hanging.** At a prompt, `treeplay play … --output hex | cat > out`
  left `out` ending on a note-on, since Ctrl-C ends `cat` first. A program that forwards MIDI would
  leave its instrument sounding. Ctrl-Z did the same while stopped. README.md warns of Ctrl-Z in a
  pipeline, but never names Ctrl-C there.
- **Ctrl-Z with no shell behind it freezes the terminal.** Run as a terminal's own command, as
  `xterm -e` or `ssh -t` would, `play` and `replay` stop with nobody to type `fg`. Ctrl-C and Ctrl-\
  then do nothing. `sleep` ignores Ctrl-Z there. Should treeplay?
- **Slow readings stretch live notes and thin the music, with no warning.** At the default tempo, a
  family with 16,000 open files held a note for 0.75 s, where a beat is 0.5 s. With 72,000 it was 1 s,
  and idle voices played about a third of their notes. The score and the replay show the shorter
  lengths, so they don't sound as the take did.
- **A range can merge notes on a shared channel,** which is the open question in NOTES.md. A take of
  seven voices with `--channels 1` had 207 note-ons, and 187 with `--range 48-72`.
- **Idle twins sound the same more often than "very rarely" suggests.** Of 15 idle twins, two or more
  played just the same notes for 11 of 12 common names. The fourth and fifth `bash` or `python3` always
  do. No busy twins did.

### What else was tried, and found right

- 600 random recordings of all three versions, with pauses, gaps, odd names, repeated pids and the
  largest numbers, in random ranges and channels. Hex, MIDI and exports matched a separate model
  that worked from the text score. Also the edges and misspellings of `--range`.
- Every signal but SIGKILL and SIGSTOP sent to `play`, and 96 random runs of SIGTSTP and SIGCONT, half
  with SIGSTOP too. Each take matched its replay, except after the signals that README.md lists.
- 16 takes of 45 s beside 24 loops that fork, exec from threads and end their main threads.
- Recordings that were cut short, doubled, given CR LF or a blank line, piped in, or reached by links.
- Output that was closed or full, a limit on file size, a dangling link and a 255-byte name for OUT,
  six exports to one name at once, and Ctrl-C during an export from a file or a pipe.
- Families of 30,000, deep and wide, and a four-hour take. No `--fast` replay or export took 5 s.

Not tried: a real synthesizer, a stalled disk or a power cut.
