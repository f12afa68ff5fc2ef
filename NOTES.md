# Notes

## Open questions about the spec
- **Does the shell itself play?** The spec only names its descendants. Here it does, always, so that
  its children have a phrase to inherit and every excess voice has a sounding ancestor.
- **What does the synthesizer read?** The spec names no format. Here it's a line of text for each
  event, with MIDI's numbers for pitch and velocity.
- **Is an orphan still in the family?** Here it isn't. When its parent exits, Linux moves it out
  from under the shell, and it falls silent. So `(program &)` isn't heard.

## Rules that must always hold
1. No note is left hanging. Every note that starts also ends, even if its process vanishes or the
   performance is cut short.
2. Every note is in the scale that we chose.
3. Every note starts and ends on the beat's grid, however long we play.
4. We never hear more voices than we asked for, and a process with no voice is heard through its
   nearest sounding ancestor.
5. A replay gives exactly the score that we performed, every time.
6. A child's phrase is recognizably its parent's, and never just the same.
7. An earlier recording is never overwritten.
