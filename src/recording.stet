// The format of a recording: a line of JSON for the header, and then one for each reading.
import json { Json }
import ./music { Settings }
import ./readings { Reading }
import ./versions { Version }

pub data Header { version: Version, settings: Settings }
pub Header is Json { is_saved = true }

pub fn encode_header(header: Header) -> Text { json.encode(header) }
pub fn decode_header(line: [u8]) -> Header { json.decode_saved<Header>(line) }

pub fn encode_reading(reading: Reading) -> Text { json.encode(reading) }
pub fn decode_reading(line: [u8]) -> Reading { json.decode_saved<Reading>(line) }

// What's saved reads back as it was.
pub fn reads_back(header: Header, reading: Reading) -> Bool {
  claim succeeds and result

  decode_header(encode_header(header)) == header
    and decode_reading(encode_reading(reading)) == reading
}
