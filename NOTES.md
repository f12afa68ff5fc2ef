# Notes

## Open questions about the spec
- May treeplay stop itself by SIGTSTP, in place of SIGSTOP? Rule 14 has a gap: started with SIGTSTP
  blocked, `sleep` doesn't stop but treeplay does, since Stet's runtime hides the mask that it
  inherited. SIGTSTP should close that gap, but a shell would report 148 and not 147, and the ticket
  says that Ctrl-Z is otherwise unchanged. So it's still SIGSTOP.

## Rules that must always hold
1. No note is left hanging. Every note that starts also ends, even if its process vanishes or the
   performance is cut short.
2. Every note is in the scale that we chose.
3. Every note starts and ends on the beat's grid, however long we play.
4. We never hear more voices than we asked for, and a process with no voice is heard through its
   nearest sounding ancestor.
5. A replay that's left to run gives exactly the score that we performed, whichever version recorded
   it.
6. A child's phrase is always recognizably its parent's, and never just the same. That's about the
   whole phrase: idle twins, or a call and its answer, can sound alike.
7. No existing file is ever overwritten.
8. No note is left sounding while Ctrl-Z has treeplay stopped, and no note ends twice.
9. On each MIDI channel, a pitch's note-ons and note-offs alternate, ending with an off. After each
   step, it's sounding exactly when the score has a voice on that channel holding a note that's
   played at that pitch, once it's been brought into the range.
10. With the same channels and range, a performance, its replay left to run, and its export have the
    same messages at the same steps.
11. No message has a pitch outside the range.
12. A note only ever moves by whole octaves, and only if it was outside the range. So without
    `--range`, none moves.
13. Two voices that take turns keep their bars while they stay joined, whoever else comes or goes.
    Rule 5 comes first for a recording from before version 4.
14. Ctrl-Z never stops treeplay where it wouldn't stop an ordinary program.

## Other rules
- An old recording keeps its faults. In versions 1 to 3, every pipeline starts afresh at each
  reading, and a free voice goes to the first in the reading. In versions 1 and 2, a process's load
  leaves out the children that it waited for, and a child keeps its phrase when its parent changes.
  In version 1, a note also rings through skipped steps, and two siblings with one name can share a
  phrase.
- A voice plays one note at a time. A note rings until that voice's next, for a beat at most, even
  if steps are skipped. The exception is a recording of version 1, as above. Live, an ending at a
  skipped step has its own time in the score, but is printed with the next step that's played.
- A process that takes a voice sounds at once, unless it's waiting for its turn on a pipe. One that
  starts and exits between two readings isn't heard.
- A process keeps its voice until it stops or exits. The lowest free voice goes to the process that's
  fewest generations from the shell, then the one that started first, then the first in the reading.
- The shell plays, even while it's stopped. But no stopped process's load, memory or pipes count
  toward any voice, not even the shell's own. A zombie counts as gone, but a process that has
  outlived its main thread plays like any other.
- A process that a debugger holds isn't stopped, and keeps its voice.
- An orphan leaves the family, unless a process in it adopts it. So `(program &)` isn't heard.
- A process that changes its name, as by `exec`, gets a new phrase, unless it's the shell. At that
  reading its descendants take the phrases that they'd have if it had always had that name. They keep
  their voices and loads, and don't sound early.
- A process that's adopted within the family varies its new parent's phrase, as a newcomer there
  would. So its new siblings keep theirs.
- A voice's load is averaged over about four readings, and anything above one core counts as one.
- When a process has waited for a child, whatever of that child's processor time hasn't been heard
  counts as the process's own. That includes what it used before it was first seen. Time that was
  heard isn't heard again, however long the child was a zombie, if the one that waits is its nearest
  ancestor that's left. The readings can't say who waited, so if a subreaper above that ancestor
  collects it, the time can be heard twice.
- A socket or a named pipe doesn't join processes. Nor does a pipe to a process outside the family,
  or to one whose descriptors we aren't allowed to see.
- A process that holds both ends of a pipe isn't joined by that pipe.
- Two voices that were joined and had opposite bars at the last reading keep those bars, if they're
  still joined and the same processes lead them. That holds across skipped steps and Ctrl-Z. Each
  answers just one of the voices that it's kept with: the one it last answered if possible, and else
  the lowest-numbered.
- Any other joined voice answers its lowest-numbered neighbor that has bars, and takes the opposite
  ones. Bars spread a pair at a time, lowest first by the pair's higher voice and then its lower, so
  that neighbor may be a newcomer too. A pipeline in which nobody keeps bars starts afresh from its
  first pair, whose lower voice takes the even bars, counting from 0.
- Two neighbors may share their bars: in a ring of an odd number of voices, or when a new pipe or
  voice comes between voices that keep theirs.
- treeplay leaves itself out of the family. But given its own pid, it plays as the shell.
- After a fatal signal, treeplay ends by that signal, or by the first of several. If SIGINT, SIGQUIT,
  SIGHUP, SIGTERM or SIGXCPU was ignored when it started, as under `nohup`, that stays ignored.
- Ctrl-Z (SIGTSTP) ends every note on a step, within two steps, and then treeplay stops. That holds
  while the disk or /proc is stalled too. Once continued, it goes on, on the beat.
- Whether Ctrl-Z may stop treeplay is decided each time, and again after the endings. If its shell
  exits between the two, the notes end but it plays on.
- In `play`, those endings show the step after the last reading, and its recording replays them. A
  reading that the disk was holding up is dropped.
- A `replay` that's itself suspended ends its notes early, showing that step's time, and doesn't end
  them again. Its other lines are unchanged. With `--fast` it stops at once, and no line changes.
- If SIGCONT comes before treeplay has stopped, it doesn't stop. Two Ctrl-Zs stop it once. If SIGTSTP
  was ignored when it started, that stays ignored.
- Events are in order of time, and at any one time the endings come first.
- The last notes end one step after the last reading.
- A recording holds the name, pid and use of resources of every process in the family, but no
  arguments. It's synced when the performance ends, even by a failure, so a power cut before then
  can lose some or all of it.
- A list of channels has only digits and single commas. So `03` is 3, and `+3`, `3,` and `3, 4` are
  wrong options.
- A range's numbers may have leading zeros, so `048-072` is `48-72`. With text output, even
  `--range 0-127` is a wrong option.
- The gap that an export refuses is between two neighboring events of its track, counting the tempo
  and the end. It isn't measured between readings. If the recording is damaged later too, the gap is
  what's reported, and nothing is written.
- If reading a recording fails after its first line, an export treats that as damage.
- OUT exists if anything has its name, even a device or a link that leads nowhere.
