# treeplay

treeplay is an instrument that you play by starting and stopping programs. It follows a shell and its
descendants on Linux, and gives each process a repeating phrase that varies its parent's. It sends
the notes to a synthesizer, as MIDI or as text. It also records what it saw, so that you can replay
the performance or save it as a MIDI file.

## Trying it

Run `stet build`, which writes the program to tmp/main, and copy that to your PATH as `treeplay`. Then
run these lines in an empty folder. They play a shell that runs a pipeline for six seconds, and then
print the same score again from the recording:

    bash -c 'sleep 1; timeout 6 yes | cat > /dev/null; sleep 1' &
    treeplay play $! take.jsonl --key a --scale dorian --tempo 100
    treeplay replay take.jsonl --fast

The score begins like this. Your pids will differ, and your notes may, since they follow what the
processes really do.

    0 on 1 69 68 369 bash
    0 on 2 86 68 372 sleep
    300 off 2 86
    300 on 2 88 56 372 sleep
    600 off 1 69

The first line says that at 0 milliseconds, voice 1 starts the pitch 69 at velocity 68, for the
process 369, which is `bash`. The last line ends that note. treeplay makes no sound itself, so to hear
the notes, send them to [a synthesizer](#reaching-a-synthesizer).

## Performing

1. Run `echo $$` in the shell that you'll type in, to get its pid.
2. In another terminal, run `treeplay play PID take.jsonl` with that pid. The recording, or *take*,
   needs a new name, since treeplay won't overwrite a file.
3. Start and stop programs in the first shell.
4. To finish, exit that shell, or press Ctrl-C in treeplay's terminal.

To take a break, press Ctrl-Z in treeplay's terminal. It ends the notes within two sixteenths, and
then stops. After `fg` it goes on, on the beat.

These options choose the music, and are saved in the recording:

| Option of `play` | Values | Default |
|-|-|-|
| `--tempo` | 20 to 300 beats a minute | 120 |
| `--key` | c, c-sharp, d, e-flat, e, f, f-sharp, g, a-flat, a, b-flat, b | c |
| `--scale` | minor-pentatonic, major-pentatonic, major, minor, dorian, blues, whole-tone | minor-pentatonic |
| `--voices` | 1 to 16, counting the shell | 8 |

Every command exits with 1 for a failure, and with 2 for a wrong option.

## What you hear

treeplay takes a *reading* of the processes for every *step*, which is a sixteenth note. Each reading
is taken during the step before, so what you do is heard within two steps.

- **The shell** plays a theme that's a bar long, even if you do nothing.
- **A program that you start** plays its parent's phrase with three notes moved, and enters at another
  point of the bar. The same name under the same parent gives the same phrase, but two that run at
  once, called *twins*, are varied separately.
- **Using the processor** makes a voice louder, and fills in more of its phrase. It plays 3 notes a bar
  when it's idle, and all 16 at a full core or more. Brief commands in a loop count toward the process
  that waits for them.
- **Using memory** lowers a phrase, by an octave at each of 2 MiB, 16 MiB, 128 MiB and 1 GiB.
- **Programs that are joined by a pipe** take turns, a bar each, and keep those bars while they stay
  joined. Each opens with the last half of its partner's phrase, and closes with its own.
- **When a program stops or exits,** its note ends at the next reading.
- **When a process runs another program by `exec`,** it takes that program's phrase, and its
  descendants vary the new phrase. Only the shell keeps its theme.
- **When the voices run out,** a newcomer is *folded* into its nearest ancestor that has one. That
  voice takes on its load, memory and pipes, and gets louder. When voices come free, the lowest goes
  to the process that's fewest generations from the shell, then to the one that started first, and
  then to the first in the reading.

treeplay leaves itself out of the family. But if you give it its own pid, it plays as the shell.

## Replaying

`treeplay replay take.jsonl` plays a recording again, in time, and Ctrl-C and Ctrl-Z work as they do
in a performance. With `--fast`, it prints the whole score without waiting. If the recording is
damaged, treeplay plays it up to the damage, and then reports that.

A recording has a line of JSON for the settings, and one for each reading. At the default tempo, it
grows by about 4.5 MB an hour for each process. New recordings are version 4, and earlier ones replay
as they were performed. To hear an old one by today's rules, put `"version":4` in its first line,
though versions 1 and 2 have no record of their brief commands' time.

## Reaching a synthesizer

These options choose the output of `play` and `replay`. They aren't recorded, so you can replay a take
on other equipment. `--channels` and `--range` need midi or hex, and midi can't go to a terminal.

| Option | Values | Default |
|-|-|-|
| `--output` | text, midi, hex | text |
| `--channels` | one to sixteen MIDI channels from 1 to 16, as in `3,16` | 1 to 9, and 11 to 16 |
| `--range` | the instrument's lowest and highest MIDI pitches, from 0 to 127, covering at least twelve, as in `48-72` | `0-127` |

You can redirect `--output midi` to a MIDI device:

    treeplay play PID take.jsonl --output midi > /dev/snd/midiC1D0

Or use a named pipe, with any program that reads raw MIDI in place of `synth`:

    mkfifo notes
    synth < notes &
    treeplay play PID take.jsonl --output midi --channels 1 > notes

Either way, the synthesizer keeps running through Ctrl-Z, so it hears the notes end. Start it as a
job of its own, at a prompt as above or in another terminal. In `treeplay … | synth`, or in one
script, Ctrl-Z would stop them both. **There, Ctrl-C can end the reader first and leave notes
hanging.**

Voice 1 takes the first of the channels, and the list starts over when it runs out. So by default,
voice 16 shares channel 1. **A receiver needs polyphony when voices share its channel.** When they
share a pitch there too:

- Those that start it at the same step send one note-on, with the highest of their velocities.
- If it's still held from an earlier step, a note-off goes just before, so it's struck again.
- Only the last of them to end it sends a note-off.

If your instrument only has a few octaves, give its lowest and highest pitches, as in
`--range 48-72`. One range covers every channel. A note outside it moves by the fewest whole octaves
that bring it inside, so 82 is played as 70, 35 as 59 and 72 as 72. It keeps its voice, timing and
velocity, but if it lands on a pitch that another voice has on its channel, they share that key as
above. **A narrow range hides some of what memory does to the register,** since notes that are
octaves apart may be played at one pitch.

## Saving a MIDI file

    treeplay export take.jsonl take.mid --channels 3,16 --range 48-72

This writes the messages of a replay as a Standard MIDI File, of format 0 with 96 ticks a beat. It
has the take's tempo, and ends one step after the last reading.

It writes nothing if take.mid exists, if the recording's first line can't be read, or if a gap is
over the format's 268,435,455 ticks, which is 16 days at the default tempo. After any later damage,
the file has what came before, with every note ended, and the damage is reported. An export that's
interrupted, or whose write fails, leaves no partial take.mid.

## What it prints

By default each line is an event, and is printed when it's due:

    MILLISECONDS on VOICE PITCH VELOCITY PID NAME
    MILLISECONDS off VOICE PITCH

Time counts from the start of the performance. Voices are numbered from 1, which is the shell. Pitch
and velocity are MIDI's, so 60 is middle C. In a name, `_` stands for a space or anything else that
isn't visible ASCII.

`--output midi` sends three bytes for each message, at the same moments. In hex, a note-on is
`9n PITCH VELOCITY` and a note-off is `8n PITCH 40`, where n is the channel less one. `--output hex`
prints each message as a line, after its milliseconds:

    0 90 48 44
    500 80 48 40

## Limits

### What you're likely to meet

- An idle voice plays little of its phrase, and it's only the whole phrase that differs from its
  parent's. So idle twins, or a call and its answer, can sound alike. Twins are varied independently,
  so two may even draw the same phrase.
- Pipes are only seen on Linux 5.14 or later.
- A terminal sends Ctrl-Z to the whole pipeline, so a synthesizer that's in it only reads the endings
  if it keeps running. If its pipe is full, treeplay doesn't stop until they've been printed.
- A child's unheard processor time all arrives at one reading, where more than a core counts as one.
- A large family makes readings slow. At the default tempo, following 500 processes took a quarter of
  a core, and with 3,000 every other step was skipped. Other processes on the machine cost time too,
  as do the family's open files.
- If a reading isn't ready for its step, the music skips to the next eighth note, so the beat never
  slips. So slow readings thin the music, lengthen live notes and can silence an idle pipeline. With a
  reading at every fourth step, an idle `cat | grep x` falls silent. Idle voices without pipes are
  still heard, as long as readings take under a beat.

### When the machine is busy or stalled

- If Linux wakes treeplay late, it still plays a step up to half a step late, and otherwise skips it.
- Endings can't be skipped, and nor can the events whose reading was being saved when the disk
  stalled. If they miss their step, they're printed at a later one, and still show the time when they
  were due.
- A replay skips nothing. If it's held up, it carries on from where it was, a whole number of beats
  later. Its lines still show the times at which they were performed.
- Notes ring on while the disk or /proc is stalled, but Ctrl-Z or a fatal signal still ends them. If a
  write is stuck a second after a fatal signal, treeplay says so, and the recording may have one
  unplayed reading.

### Signals

- treeplay ends its notes when the shell exits, when something fails, and at a signal that ends a
  program, however often that's sent. It can't do so after SIGKILL, SIGSTKFLT, signals 32 and 33, or a
  signal for a crash (SIGABRT, SIGBUS, SIGFPE, SIGILL, SIGSEGV, SIGSYS or SIGTRAP). Nor can it if the
  synthesizer has stopped reading. Whatever it's stuck on, it exits 5 seconds after the signal.
- SIGSTOP can't be caught, and nor can SIGTTIN or SIGTTOU here, so after those the notes ring until
  treeplay is continued. A step that it was in the middle of printing comes out then, even off the
  beat.
- To stop at Ctrl-Z, treeplay needs the right to send signals. The only one that it sends is SIGSTOP,
  to itself.
- Where there's no shell to type `fg` in, Linux wouldn't stop `sleep`, and treeplay too plays straight
  through Ctrl-Z. That's so when it's a terminal's own command, as under `ssh -t`.

### Rare cases

- Ctrl-Z stops treeplay where it wouldn't stop `sleep` in two cases: if treeplay was started with
  SIGTSTP blocked, or if its shell exits in the instant before it stops itself. A SIGCONT that comes in
  that instant is missed, so it needs another.
- treeplay only stops at Ctrl-Z if /proc shows the shell that could continue it. So it plays on if that
  shell is outside its PID namespace, or is hidden from it. If the shell isn't its ancestor, finding
  it among thousands of processes can take more than two steps. The search reads only `status` files,
  which a process that's stuck in `exec` doesn't stall. If one did stall, Ctrl-Z would wait for it.
- The readings don't say who waited for a process that has left the family. treeplay takes it to be
  its nearest ancestor that's left, by that reading or the next. If it wasn't, as with an orphan, that
  ancestor's brief commands may go unheard for those two readings, and time can be heard twice. Say
  that a busy process exits, its parent exits without waiting, and a subreaper above their living
  grandparent collects it. The idle subreaper then swells.
- An export is built in memory, and then written to a hidden file beside its name. SIGKILL or a power
  cut can leave that file behind. On a disk that has neither hard links nor an exclusive rename, such
  as some shared folders, an export could replace a file that's created in the instant before it.

## What's proved, and what's tested

The proofs are about the notes and messages that treeplay works out, and the times that it gives
them. It's only tested that it uses the options that you gave, that it plays a note whenever it
should, and that its output is written correctly and on time. So a live note can ring for longer
than its score says (see Limits).

These are proved of the score, for any readings:

- A voice never starts a note over another, or ends one that isn't sounding. Every note is ended
  when a performance closes, whether it succeeded or failed.
- A note has ended by the first reading in which its process is gone, even if the pid has been
  reused. The same goes for a stopped process, unless it's the shell.
- No note lasts more than a beat, however far apart the readings are. That leaves out recordings of
  version 1, which replay as they were performed (see NOTES.md).
- Every note is in the chosen key and scale, and in one of the chosen number of voices. Which notes
  make up each key and scale is only tested.
- A note starts at its reading's step, and ends on a step. A step's time is within a millisecond of
  the exact one, however long the performance.
- Events are in order of time. For a suspended replay of version 1, that's only tested.
- A note is played by the process that has its voice. Its octave follows the total memory of that
  process and those folded into it, leaving out any that are stopped. A process with no voice is
  folded into its nearest ancestor that has one. The sizes at which the octave drops are only tested.

These are proved of the MIDI messages, in a performance, a replay or an export. Their velocities,
times and bytes are only tested.

- No message has a pitch outside the range.
- A note inside the range is played at its own pitch, as every note is with `0-127`. Any other moves
  by the fewest whole octaves that bring it inside.
- On each channel, a pitch's note-ons and note-offs alternate. The pitch is sounding exactly when a
  voice on that channel is holding a note that's played at it.
- Every note-on has had its note-off after a pause, when a performance closes, and before an export
  is saved.

These are proved of single parts of the program. How the parts are put together is only tested.

- No process has two voices, and no running process is folded while a voice is free. From version 4,
  the lowest free voice goes to the process that's fewest generations from the shell, then the one
  that started first, then the first in the reading. That a process keeps its voice is only tested.
- A voice takes its load and pipes from the same processes as its memory. How those become density,
  loudness and answers is only tested.
- Two voices that are joined and have opposite bars are given the same bars at the next reading, if
  they're still joined and the same processes lead them. That leaves out versions 1 to 3. A voice is
  only given a partner that's joined to it and has the other bars. It's only tested which voices a
  pipe joins, that they get bars at all, which partner each answers, and that their notes keep to
  those bars.
- At every reading, a child's phrase is the one that its parent has then, with exactly three of the
  sixteen notes moved, by one or two notes of the scale. It stays the same as long as the child's
  name, its parent and that parent's phrase do. In versions 1 and 2, a child varies its parent's
  phrase when it's first seen or renamed, and otherwise keeps its own.
- The rules for density and register never give fewer notes for more load, or a higher octave for
  more memory.
- `play` waits for a reading's step, then writes to the recording, and only then plays that reading.
  A power cut during the performance can still lose what was written (see NOTES.md).
- All the events that are worked out for a step are passed on to be printed. So are the endings at a
  pause or a close, unless that fails.
- At Ctrl-Z, treeplay only agrees to stop once every note in the score has ended. That it does stop
  then, and how soon, is only tested.
- A reading's JSON reads back unchanged, as do a recording's version and settings.
- In a MIDI file, the gap between two events is written in the fewest bytes, and reads back unchanged.

The compiler checks that the code that turns readings into events and messages can't use the clock,
files or the system's random numbers. It also checks that the only way to write a file is to create
it under a free name, so none is overwritten (but see Limits), and that only src/suspension.stet
sends signals.

Everything else is only tested. A *module's tests* are beside it in src/. The *scenes* in src/scenes/
run the whole program on a simulated machine and clock, and the scripts in test/ run the built program
on Linux itself.

| What is tested | Module's tests | Scenes | Scripts |
|-|-|-|-|
| Each process plays the notes described above, twins differ and pipes answer. | band, family, duets and others | scores | live.py |
| Processor time is heard once, by its process or by the one that waited for it. | ledger, and procfs against a model | scores, performances | |
| /proc is read correctly, even without a thread for it. | procfs | | live.py |
| Every event is printed, in the right form. | | scores, replays | live.py |
| Each line is printed on time, also after a stop or a stalled disk. | | timing, ctrl_z | |
| Readings that take under a beat leave idle voices without pipes heard, and on the beat. | stage | | |
| The notes end at each signal, even in a stall, and at a full disk or a damaged recording. | | fatal_signals, performances, replays | live.py, for some signals |
| Ctrl-Z stops treeplay within two steps, even in a stall, and changes only endings. | | ctrl_z | live.py |
| Ctrl-Z stops treeplay just where it stops `sleep`, apart from the rare cases above. | job_control | ctrl_z | job_control.py |
| A finished recording survives a power cut. | | performances | |
| A replay matches its performance byte for byte. | | performances | live.py |
| A kept recording's score never changes. | | scores | kept_scores.py |
| Messages follow the score's lines, and are the same in a performance, its replay and its export. | midi | midi_output, against a model | |
| Wrong options and ranges are refused, and a range isn't recorded. | main, channels, pitch_range | midi_output | |
| An export has the right bytes, and is written whole or not at all. | midi_file | exports | midi.py |
| A named pipe's reader gets the endings at a terminal's Ctrl-Z. | | | midi.py |

No real synthesizer or sequencer has been tried.

A few assumptions are checked at run time, and would end the program with its notes hanging. Each is
a `panic` in src/, such as that no performance lasts for centuries.
