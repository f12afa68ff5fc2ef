// A recording has to keep the score that was performed. So a change to how readings sound needs a
// new version, and a recording is always played by the rules of the version that made it.
//
// Code asks the functions below. Claims don't, and compare the version with a bare number instead.
// That's on purpose: if a claim asked the same function, a wrong number here would change the code
// and excuse it from the claim at once, and the proof would still pass.

pub const latest = 4
pub type Version = Int where 1 <= it <= latest, "isn't one that this program can play"

// In version 1, a note rang on through skipped steps, however many there were.
pub fn ends_notes_between_readings(version: Version) -> Bool { version >= 2 }

// In version 1, a process that took the name of a younger sibling could take its phrase too.
pub fn keeps_twins_apart(version: Version) -> Bool { version >= 2 }

// Until version 3, a child kept its phrase when its parent took a new one, or when it was adopted.
pub fn follows_parents(version: Version) -> Bool { version >= 3 }

// Until version 3, nothing was heard of the time that a child used outside its readings.
pub fn hears_waited_time(version: Version) -> Bool { version >= 3 }

// Until version 4, bars were dealt afresh at each reading, so a newcomer could swap a pipeline's.
pub fn keeps_turns(version: Version) -> Bool { version >= 4 }

// Until version 4, a free voice went to the first in the reading, which may be a younger cousin.
pub fn seats_by_rank(version: Version) -> Bool { version >= 4 }
