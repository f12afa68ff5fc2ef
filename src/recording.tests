import ./samples { c_major, process, reading }

const header = Header { version: versions.latest, settings: c_major }

test "any name stays on one line and reads back" (name: Text) {
  saved = reading(7, [process(2, name)])
  expect not encode_reading(saved).contains("\n")
  expect reads_back(header, saved)
}

test "a reading that isn't a tree is refused" {
  line = encode_reading(reading(0, [process(2, "a"), process(3, "b", parent: 1)]))
  expect decode_reading(line.replace(`"parent":1`, `"parent":2`)) fails json.Error { .. }
  expect decode_reading(`{"step":0,"processes":[]}`) fails json.Error { .. }
}

test "settings out of range, and other versions, are refused" {
  line = encode_header(header)
  expect line == `{"version":4,"settings":{"tempo":120,"key":"c","scale":"major","voices":4}}`
  expect decode_header(line.replace("120", "0")) fails json.Error { .. }
  for other in [0, 5] {
    expect decode_header(line.replace(":4,", ":{other},")) fails json.Error { .. }
  }
}
