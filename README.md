# treeplay

An instrument that you play by starting and stopping programs. It follows a shell's descendants on
Linux, gives each a phrase that varies its parent's, and sends the notes to a synthesizer, as MIDI
or as text. It records what it saw, so that the performance can be played again, or saved as a MIDI
file.

## Running it

`stet build` writes the program to tmp/main. Copy that to your PATH as `treeplay`. This plays a
shell that runs a pipeline for six seconds, and then prints the same score from the recording:

    bash -c 'sleep 1; timeout 6 yes | cat > /dev/null; sleep 1' &
    treeplay play $! take.jsonl --key a --scale dorian --tempo 100
    treeplay replay take.jsonl --fast

To perform, run `echo $$` in the shell that you'll type in. In another terminal, give that pid to
`treeplay play`, and send its output to [your synthesizer](#reaching-a-synthesizer). It plays until
that shell exits or you press Ctrl-C. It won't overwrite a file. Without `--fast`, a replay is
printed in time. treeplay leaves itself out of the family, but given its own pid, it plays as the
shell.

Ctrl-Z ends the notes of a performance or a timed replay, and then suspends it. After `fg` it goes
on, on the beat. For that, treeplay may send signals. The only one that it sends is SIGSTOP, to
itself. Where Linux wouldn't stop `sleep`, since there's no shell to type `fg` in, treeplay plays
straight through Ctrl-Z. That's so when it's a terminal's own command, as under `ssh -t`.

| Option of `play` | Values | Default |
|-|-|-|
| `--tempo` | 20 to 300 beats a minute | 120 |
| `--key` | c, c-sharp, d, e-flat, e, f, f-sharp, g, a-flat, a, b-flat, b | c |
| `--scale` | minor-pentatonic, major-pentatonic, major, minor, dorian, blues, whole-tone | minor-pentatonic |
| `--voices` | 1 to 16, counting the shell | 8 |

These three aren't recorded, so a take can be replayed on other equipment:

| Option of `play` and `replay` | Values | Default |
|-|-|-|
| `--output` | text, midi, hex. midi can't go to a terminal | text |
| `--channels` | one to sixteen MIDI channels from 1 to 16, as in `3,16`. It needs midi or hex | 1 to 9, and 11 to 16 |
| `--range` | the instrument's lowest and highest MIDI pitches, from 0 to 127, as in `48-72`. It covers at least twelve, and needs midi or hex | `0-127` |

It exits with 1 for a failure, and 2 for a wrong option. A damaged recording is played up to the
damage, and that's then reported.

## Reaching a synthesizer

Redirect `--output midi` to a MIDI device:

    treeplay play PID take.jsonl --output midi > /dev/snd/midiC1D0

Or use a named pipe, with any program that reads raw MIDI in place of `synth`:

    mkfifo notes
    synth < notes &
    treeplay play PID take.jsonl --output midi --channels 1 > notes

Either way, the synthesizer keeps running through Ctrl-Z, so it hears the notes end. Start it as a
job of its own, at a prompt as above or in another terminal. In `treeplay … | synth`, or in one
script, Ctrl-Z would stop them both. **There, Ctrl-C can end the reader first and leave notes
hanging.**

Voice 1 takes the first of the channels, and the list starts over when it runs out. So by default,
voice 16 shares channel 1. **A receiver needs polyphony when voices share its channel.** When they
share a pitch there too:

- Those that start it at the same step send one note-on, with the highest of their velocities.
- If it's still held from an earlier step, a note-off goes just before, so it's struck again.
- Only the last of them to end it sends a note-off.

If your instrument only has a few octaves, give its lowest and highest pitches, as in
`--range 48-72`. One range covers every channel. A note outside it moves by the fewest whole octaves
that bring it inside, so 82 is played as 70, 35 as 59 and 72 as 72. It keeps its voice, timing and
velocity, but if it lands on a pitch that another voice has on its channel, they share that key as
above. **A narrow range hides some of what memory does to the register,** since notes that are
octaves apart may be played at one pitch.

## Saving a MIDI file

    treeplay export take.jsonl take.mid --channels 3,16 --range 48-72

This writes the messages of a replay as a Standard MIDI File, of format 0 with 96 ticks a beat. It
has the take's tempo, and ends one step after the last reading.

It writes nothing if take.mid exists, if the recording's first line can't be read, or if a gap is
over the format's 268,435,455 ticks, which is 16 days at the default tempo. After any later damage,
the file has what came before, with every note ended, and the damage is reported. An export that's
interrupted, or whose write fails, leaves no partial take.mid.

## What you hear

It takes a reading for every *step*, which is a sixteenth note. Each is taken during the step
before, so what you do is heard within two steps.

| When you | You hear |
|-|-|
| do nothing | the shell's theme, a bar long |
| start a program | its parent's phrase, entering at another point of the bar, with three notes moved. The same name under the same parent gives the same phrase, but two that run at once are varied separately |
| `exec` another program | that program's phrase, and its descendants' variations of it. The shell keeps its theme |
| use the processor | more of the phrase, from 3 notes a bar when idle to 16 at a full core, and louder |
| run brief commands in a loop | their processor use, in the voice of the process that waits for them |
| use memory | the phrase drop an octave at each of 2 MiB, 16 MiB, 128 MiB and 1 GiB |
| join programs with a pipe | them take a bar each in turn, and keep those bars while they stay joined. Each opens with the last half of its partner's phrase, and closes with its own |
| stop or end a program | its note end at the next reading |
| run out of voices | the nearest sounding ancestor take on the newcomer's load, memory and pipes, and get louder |

## What it prints

By default each line is an event, and is printed when it's due:

    MILLISECONDS on VOICE PITCH VELOCITY PID NAME
    MILLISECONDS off VOICE PITCH

Time counts from the start of the performance. Voices are numbered from 1, which is the shell. Pitch
and velocity are MIDI's, so 60 is middle C. In a name, `_` stands for a space or anything else that
isn't visible ASCII.

`--output midi` sends three bytes for each message, at the same moments. In hex, a note-on is
`9n PITCH VELOCITY` and a note-off is `8n PITCH 40`, where n is the channel less one. `--output hex`
prints each message as a line, after its milliseconds:

    0 90 48 44
    500 80 48 40

A recording is a line of JSON for the settings, and one for each reading. It grows by about 4.5 MB
an hour for each process, at the default tempo. New recordings are version 4, and earlier ones replay
as they were performed. Change an old one's first line to `"version":4` to hear it by today's rules,
though versions 1 and 2 have no record of their brief commands' time.

## Limits

- If a reading isn't ready for its step, the music skips to the next eighth note, so the beat never
  slips. At the default tempo, following 500 processes took a quarter of a core, and with 3,000 every
  other step was skipped. Other processes on the machine cost time too, as do the family's open files.
- Slow readings thin the music, lengthen live notes and can silence an idle pipeline. With a reading
  at every fourth step, an idle `cat | grep x` falls silent. Idle voices without pipes are still
  heard, as long as readings take under a beat.
- If Linux wakes treeplay late, a step is still played up to half a step late, and else skipped.
- Some events can't be skipped: endings, and those whose reading was being saved when the disk
  stalled. If they miss their step they're printed at a later one, and still show the time when they
  were due.
- A replay skips nothing. If it's held up, it carries on from where it was, a whole number of beats
  later. Its lines still show the times at which they were performed.
- treeplay ends its notes when the shell exits, when something fails, and at a signal that ends a
  program, however often that's sent. It can't after SIGKILL, SIGSTKFLT, signals 32 and 33, or a
  signal for a crash (SIGABRT, SIGBUS, SIGFPE, SIGILL, SIGSEGV, SIGSYS or SIGTRAP). Nor can it if the
  synthesizer has stopped reading. Whatever it's stuck on, it exits 5 seconds after the signal.
- SIGSTOP can't be caught, and nor can SIGTTIN or SIGTTOU here, so after those the notes ring until
  treeplay is continued. A step that it was in the middle of printing comes out then, even off the
  beat.
- A SIGCONT that comes in the instant before treeplay stops itself is missed, so it needs another. It
  also stops, where `sleep` wouldn't, if its shell exits in that instant or if it was started with
  SIGTSTP blocked.
- treeplay only stops at Ctrl-Z if /proc shows the shell that could continue it. So it plays on if that
  shell is outside its PID namespace, or is hidden from it. If the shell isn't its ancestor, finding
  it among thousands of processes can take more than two steps. The search reads only `status` files,
  which a process that's stuck in `exec` doesn't stall. If one did stall, Ctrl-Z would wait for it.
- A terminal sends Ctrl-Z to the whole pipeline, so a synthesizer that's in it only reads the endings
  if it keeps running. If its pipe is full, treeplay doesn't stop until they've been printed.
- Notes also ring while the disk or /proc is stalled, but Ctrl-Z or a fatal signal still ends them.
  If a write is stuck a second after a fatal signal, treeplay says so, and the recording may have
  one unplayed reading.
- The readings don't say who waited for a process that has left the family. treeplay takes it to be
  its nearest ancestor that's left, by that reading or the next. If it wasn't, as with an orphan, that
  ancestor's brief commands may go unheard for those two readings, and time can be heard twice. Say
  that a busy process exits, its parent exits without waiting, and a subreaper above their living
  grandparent collects it. The idle subreaper then swells.
- A child's unheard time all arrives at one reading, where more than a core counts as one.
- It's a child's whole phrase that differs from its parent's, and an idle voice plays little of it. So
  idle twins, or a call and its answer, can sound alike. Twins are varied independently, so two may
  even draw the same phrase.
- An export is built in memory, and then written to a hidden file beside its name. SIGKILL or a power
  cut can leave that file behind. On a disk that has neither hard links nor an exclusive rename, such
  as some shared folders, an export could replace a file that's created in the instant before it.
- Pipes are seen on Linux 5.14 or later.

## What's proved, and what's tested

The proofs are about the notes and messages that treeplay works out, and the times that it gives
them. It's only tested that it uses the options that you gave, that it plays a note whenever it
should, and that its output is written correctly and on time. So a live note can ring for longer
than its score says (see Limits).

These are proved of the score, for any readings:

- A voice never starts a note over another, or ends one that isn't sounding. Every note is ended
  when a performance closes, whether it succeeded or failed.
- A note has ended by the first reading in which its process is gone, even if the pid has been
  reused. The same goes for a stopped process, unless it's the shell.
- No note lasts more than a beat, however far apart the readings are. That leaves out recordings of
  version 1, which replay as they were performed (see NOTES.md).
- Every note is in the chosen key and scale, and in one of the chosen number of voices. Which notes
  make up each key and scale is only tested.
- A note starts at its reading's step, and ends on a step. A step's time is within a millisecond of
  the exact one, however long the performance.
- Events are in order of time. For a suspended replay of version 1, that's only tested.
- A note is played by the process that has its voice. Its octave follows the total memory of that
  process and those folded into it, leaving out any that are stopped. A process with no voice is
  *folded* into its nearest ancestor that has one. The sizes at which the octave drops are only tested.

These are proved of the MIDI messages, in a performance, a replay or an export. Their velocities,
times and bytes are only tested.

- No message has a pitch outside the range.
- A note inside the range is played at its own pitch, as every note is with `0-127`. Any other moves
  by the fewest whole octaves that bring it inside.
- On each channel, a pitch's note-ons and note-offs alternate. The pitch is sounding exactly when a
  voice on that channel is holding a note that's played at it.
- Every note-on has had its note-off after a pause, when a performance closes, and before an export
  is saved.

These are proved of single parts of the program. How the parts are put together is only tested.

- No process has two voices, and no running process is folded while a voice is free. From version 4,
  the lowest free voice goes to the process that's fewest generations from the shell, then the one
  that started first, then the first in the reading. That a process keeps its voice is only tested.
- A voice takes its load and pipes from the same processes as its memory. How those become density,
  loudness and answers is only tested.
- Two voices that are joined and have opposite bars are given the same bars at the next reading, if
  they're still joined and the same processes lead them. That leaves out versions 1 to 3. A voice is
  only given a partner that's joined to it and has the other bars. It's only tested which voices a
  pipe joins, that they get bars at all, which partner each answers, and that their notes keep to
  those bars.
- At every reading, a child's phrase is the one that its parent has then, with exactly three of the
  sixteen notes moved, by one or two notes of the scale. It stays the same as long as the child's
  name, its parent and that parent's phrase do. In versions 1 and 2, a child varies its parent's
  phrase when it's first seen or renamed, and otherwise keeps its own.
- The rules for density and register never give fewer notes for more load, or a higher octave for
  more memory.
- `play` waits for a reading's step, then writes to the recording, and only then plays that reading.
  A power cut during the performance can still lose what was written (see NOTES.md).
- All the events that are worked out for a step are passed on to be printed. So are the endings at a
  pause or a close, unless that fails.
- At Ctrl-Z, treeplay only agrees to stop once every note in the score has ended. That it does stop
  then, and how soon, is only tested.
- A reading's JSON reads back unchanged, as do the settings.
- In a MIDI file, the gap between two events is written in the fewest bytes, and reads back unchanged.

The compiler checks that the code that turns readings into events and messages can't use the clock,
files or the system's random numbers. It also checks that the only way to write a file is to create
it under a free name, so none is overwritten (but see Limits), and that only src/suspension.stet
sends signals.

Everything else is only tested:

| What | Where |
|-|-|
| That each process plays the notes described above, twins differ and pipes answer | src/*.tests |
| That processor time is heard once, by its process or by the one that waited for it | src/procfs.tests against a model, src/ledger.tests and src/main.tests |
| That Ctrl-Z stops it within two steps, even in a stall, and changes only endings | src/main.tests, and test/live.py with real signals |
| That Ctrl-Z stops it just where it stops `sleep` | test/job_control.py against Linux itself, src/job_control.tests and src/main.tests |
| That samples go on without a thread | src/procfs.tests |
| Reading /proc | src/procfs.tests, and test/live.py with real processes |
| That every event is printed, in the right form | src/main.tests and test/live.py |
| When each line is printed, also after a suspension or a stalled disk | src/main.tests, on a simulated clock |
| That readings that take under a beat leave idle voices without pipes heard, and on the beat | src/stage.tests |
| That the notes end at each signal, even in a stall, and at a full disk or a damaged recording | src/main.tests, and test/live.py for some real signals |
| That a finished recording survives a power cut | src/main.tests |
| That a replay matches its performance byte for byte | src/main.tests and test/live.py |
| That messages follow the score's lines, and are the same in a performance, its replay and its export | src/midi.tests, and src/main.tests against a model |
| Which ranges are refused, and that a range isn't recorded | src/pitch_range.tests and src/main.tests |
| An export's bytes, and that it's written whole or not at all | src/midi_file.tests, src/main.tests and test/midi.py |
| That a named pipe's reader gets the endings at a terminal's Ctrl-Z | test/midi.py. No real synthesizer or sequencer has been tried |
| That a kept recording's score never changes | test/kept_scores.py |

A few assumptions are checked at run time, and would end the program with its notes hanging. Each is
a `panic` in src/, such as that no performance lasts for centuries.
