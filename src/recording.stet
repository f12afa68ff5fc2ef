// The format of a recording: a line of JSON for the settings, and then one for each reading.
import json { Json }
import ./music { Settings }
import ./readings { Reading }
import ./versions { Version }

pub data Header { version: Version, settings: Settings }
pub Header is Json { is_saved = true }

pub fn encode_settings(settings: Settings) -> Text {
  json.encode(Header { version: versions.latest, settings })
}

pub fn decode_header(line: [u8]) -> Header { json.decode_saved<Header>(line) }

pub fn encode_reading(reading: Reading) -> Text { json.encode(reading) }
pub fn decode_reading(line: [u8]) -> Reading { json.decode_saved<Reading>(line) }

// What's saved reads back as it was.
pub fn reads_back(settings: Settings, reading: Reading) -> Bool {
  claim succeeds and result

  decode_header(encode_settings(settings)) == Header { version: versions.latest, settings }
    and decode_reading(encode_reading(reading)) == reading
}
