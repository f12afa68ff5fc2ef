// The format of a recording: a line of JSON for the settings, and then one for each reading.
import json { Json }
import ./music { Settings }
import ./readings { Reading }

// A release that changes how readings sound needs a new version.
type Version = Int where it == 1, "isn't one that this program can play"

data Header { version: Version, settings: Settings }
Header is Json { is_saved = true }

pub fn encode_settings(settings: Settings) -> Text { json.encode(Header { version: 1, settings }) }
pub fn decode_settings(line: [u8]) -> Settings { json.decode_saved<Header>(line).settings }

pub fn encode_reading(reading: Reading) -> Text { json.encode(reading) }
pub fn decode_reading(line: [u8]) -> Reading { json.decode_saved<Reading>(line) }

// What's saved reads back as it was.
pub fn reads_back(settings: Settings, reading: Reading) -> Bool {
  claim succeeds and result

  decode_settings(encode_settings(settings)) == settings
    and decode_reading(encode_reading(reading)) == reading
}
