// The format of a recording, and how one is read. It has a line of JSON for the header, and then
// one for each reading.
import io
import json { Json }
import ./music { Settings, Step }
import ./readings { Reading }
import ./versions { Version }

pub data Header { version: Version, settings: Settings }
pub Header is Json { is_saved = true }

pub fn encode_header(header: Header) -> Text { json.encode(header) }
fn decode_header(line: [u8]) -> Header { json.decode_saved<Header>(line) }

pub fn encode_reading(reading: Reading) -> Text { json.encode(reading) }
fn decode_reading(line: [u8]) -> Reading { json.decode_saved<Reading>(line) }

// What's saved reads back as it was.
pub fn reads_back(header: Header, reading: Reading) -> Bool {
  claim succeeds and result

  decode_header(encode_header(header)) == header
    and decode_reading(encode_reading(reading)) == reading
}

pub data Damaged { line_number: Int, problem: LogLine }

// A recording that's being read.
pub type Tape { pub readonly header: Header, reader: io.Reader, line_number: Int = 1 }

pub fn Tape.open(path: Path) -> Tape {
  var reader = io.reader(path)
  first = reader.read_line() else fail Damaged { line_number: 1, problem: "the file is empty" }
  header = decode_header(first) catch e { fail Damaged { line_number: 1, problem: "{e}" } }

  Tape { header, reader }
}

// Returns none at the end. A reading from before `earliest` is damage.
pub fn Tape.next_reading(edit self, earliest: Step) -> Reading? {
  claim if succeeds and result is some(next) { next.step >= earliest }

  line = try @reader.read_line()
  @line_number += 1
  reading = decode_reading(line) catch e {
    fail Damaged { line_number: @line_number, problem: "{e}" }
  }

  if reading.step < earliest {
    fail Damaged { line_number: @line_number, problem: "its step isn't after the one before" }
  }

  reading
}
