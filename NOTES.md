# Notes

## Rules that must always hold
1. No note is left hanging. Every note that starts also ends, just once, even if its process vanishes
   or the performance is cut short.
2. Every note is in the scale that we chose.
3. Every note starts and ends on the beat's grid, however long we play.
4. We never hear more voices than we asked for, and a process with no voice is heard through its
   nearest sounding ancestor.
5. A replay that's left to run gives exactly the score that we performed, whichever version recorded
   it. For an old recording, this comes before the other rules.
6. A child's phrase is always recognizably its parent's, and never just the same. That's about the
   whole phrase, and not the part that an idle voice plays.
7. Two voices that take turns keep their bars while they stay joined and the same processes lead them.
   That holds whoever else comes or goes, and across skipped steps and Ctrl-Z.
8. No existing file is ever overwritten.
9. On each MIDI channel, a pitch's note-ons and note-offs alternate, ending with an off. After each
   step, it's sounding exactly when the score has a voice on that channel holding a note that's
   played at that pitch, once it's been brought into the range.
10. With the same channels and range, a performance, its replay left to run, and its export have the
    same messages at the same steps.
11. No message has a pitch outside the range. A note only moves if it was outside, and only by whole
    octaves.
12. Ctrl-Z never leaves a note sounding while treeplay is stopped, and never stops treeplay where it
    wouldn't stop an ordinary program. Since treeplay stops itself by SIGSTOP, the second part has two
    exceptions: it stops even if SIGTSTP was blocked when it started, or if its shell exits in the
    last instant before the stop.

## Other rules

### Who is heard
- A process that takes a voice sounds at once, unless it's waiting for its turn on a pipe. One that
  starts and exits between two readings gets no note of its own.
- A process keeps its voice until it stops or exits. One that a debugger holds doesn't count as
  stopped. A zombie counts as gone, but a process that has outlived its main thread doesn't.
- The shell plays even while it's stopped. But no stopped process's load, memory or pipes count
  toward any voice, not even the shell's own.
- An orphan leaves the family, unless a process in it adopts it. So `(program &)` isn't heard.

### Notes and phrases
- A note rings until its voice's next one, if that comes within a beat. The last notes end one step
  after the last reading. At any one time, the endings come first.
- Any change of name counts as an `exec`. At that reading, the process's descendants take the phrases
  that they'd have if it had always had that name. They keep their voices and loads, and don't sound
  early.
- A process that's adopted within the family varies its new parent's phrase, as a newcomer there would.
- A voice's load is averaged over about four readings.
- When a process has waited for a child, whatever of that child's processor time hasn't been heard
  counts as the process's own, including what it used before it was first seen. Time that was heard
  isn't heard again, however long the child was a zombie, within the limit that README.md gives.

### Pipes
- A pipe only joins two processes of the family whose descriptors we're allowed to see, and it doesn't
  join one that holds both of its ends. Sockets and named pipes join nobody.
- A voice that keeps its bars by rule 7 answers one of the voices that it keeps them with: the one it
  last answered if possible, and else the lowest-numbered. Any other joined voice answers its
  lowest-numbered neighbor that has bars, and takes the opposite ones.
- Bars spread a pair at a time, lowest first by the pair's higher voice and then its lower, so one
  newcomer may answer another. A pipeline in which nobody keeps bars starts afresh from its first
  pair, whose lower voice takes the even bars, counting from 0. Two neighbors may end up with the same
  bars: in a ring of an odd number of voices, or when a new pipe or voice comes between voices that
  keep theirs.

### Signals
- After a fatal signal, treeplay ends by that signal, or by the first of several.
- If SIGINT, SIGQUIT, SIGHUP, SIGTERM, SIGXCPU or SIGTSTP was ignored when treeplay started, as under
  `nohup`, it stays ignored.
- Ctrl-Z (SIGTSTP) ends the notes on a step. Whether treeplay may stop is decided each time, and again
  after the endings, so if its shell exits between the two, the notes end but it plays on. It doesn't
  stop if SIGCONT comes first, and two Ctrl-Zs stop it once.
- In `play`, those endings show the step after the last reading, and the recording replays them. A
  reading that the disk was holding up is dropped. In `replay`, they show the step at which they came,
  and take the place of the later ones. With `--fast` there are none, and it stops at once.

### Recordings
- A recording holds the name, pid and use of resources of every process in the family, but no
  arguments. It's synced when the performance ends, even by a failure, so a power cut before then can
  lose some or all of it.
- An old recording is played by its version's rules. In versions 1 to 3, every pipeline starts afresh
  at each reading, and a free voice goes to the first in the reading. In versions 1 and 2, a process's
  load leaves out the children that it waited for, and a child keeps its phrase when its parent
  changes. In version 1, a note also rings through skipped steps, and two siblings with one name can
  share a phrase.

### Options and exports
- Channels and ranges are written in digits, which may have leading zeros, with a single comma or
  hyphen between numbers. So `03` is 3 and `048-072` is `48-72`, but `+3`, `3,` and `3, 4` are wrong.
- The gap that an export refuses is between two neighboring events of its track, counting the tempo
  and the end, and not between readings. If the recording is damaged later too, the gap is what's
  reported, and nothing is written.
- If reading a recording fails after its first line, an export treats that as damage.
- An export's file exists if anything has its name, even a device or a link that leads nowhere.
