// The format of an export: a Standard MIDI File with one track.
import ./midi { Message }
import ./music { Step, Tempo }

const ticks_per_beat = 96
const ticks_per_step = ticks_per_beat / music.steps_per_beat

// The ticks from one event to the next.
type Gap = Int where 0 <= it <= 268_435_455

const set_tempo: [u8] = [0xff, 0x51, 3]
const end_of_track: [u8] = [0xff, 0x2f, 0]

pub table TooLong | problem: LogLine {
  gap             | "the score has a gap of over 268,435,455 ticks, which a MIDI file can't hold"
  track           | "the score has over 4 GiB of messages, which a MIDI file can't hold"
}

// `step` is that of the latest event.
pub type Track { bytes: List<u8>, step: Step }

pub fn Track.new(tempo: Tempo) -> Track {
  beat_microseconds = u32(60_000_000 / tempo).be_bytes()
  Track { bytes: concat([encode_gap(0), set_tempo, beat_microseconds[1..]]), step: 0 }
}

pub fn Track.add(edit self, messages: [Message]) {
  for message in messages { @add_event(message.step, message.bytes()) }
}

// Ends the track at that step, and returns the whole file.
pub fn Track.into_file(take self, end: Step) -> List<u8> {
  @add_event(end, end_of_track)

  var file = copy "MThd".bytes
  file.put_be32(6)  // the size of the next three fields
  file.put_be16(0)  // the format
  file.put_be16(1)  // the number of tracks
  file.put_be16(ticks_per_beat)
  file.extend("MTrk")
  file.put_be32(u32.of(@bytes.size) else fail TooLong.track)
  file + @bytes
}

fn Track.add_event(edit self, step: Step, event: [u8]) {
  steps = Size.of(step - @step) else panic("events are in order of time")
  @bytes.append(encode_gap(Gap.of(steps * ticks_per_step) else fail TooLong.gap))
  @bytes.extend(event)
  @step = step
}

spec fn value_of(bytes: [u8]) -> Int {
  last = bytes.last() else return 0
  value_of(bytes[..bytes.size - 1]) * 128 + last % 128
}

// Each byte has seven bits, from the highest, and its top bit says that more follow.
fn encode_gap(gap: Gap) -> List<u8> {
  claim value_of(result) == gap
  claim 1 <= result.size <= 4 and result[0] != 0x80  // That would be a leading zero.
  claim every at, byte in result { (byte >= 0x80) == (at < result.size - 1) }

  var bytes = List<u8>()
  for shift in [21, 14, 7] {
    if gap >> shift > 0 { bytes.push(u8(0x80 + (gap >> shift) % 0x80)) }
  }

  bytes.push(u8(gap % 0x80))
  bytes
}
