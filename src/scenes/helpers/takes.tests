// Recordings for the scenes to replay and export.
import /src/music { Settings }
import /src/readings { Process, Reading, ReadingStep }
import /src/recording { Header, encode_header, encode_reading }
import /src/samples { c_major, process, reading }
import /src/versions { Version }

// The settings of a performance that has no options.
pub const usual = Settings { tempo: 120, key: :c, scale: :minor_pentatonic, voices: 8 }

pub fn take_of(version: Version, readings: [Reading], settings: Settings = c_major) -> Text {
  header = encode_header(Header { version, settings })
  "{header}\n" + readings.map(each => "{encode_reading(each)}\n").join("")
}

// No `Header` can hold a version that's yet to come, so this first line is written by hand.
pub fn header_of_unknown_version(version: Int) -> Text {
  settings = `{"tempo":120,"key":"c","scale":"major","voices":4}`
  "\{\"version\":{version},\"settings\":{settings}}\n"
}

// A shell plays for a bar, and has a child from the third step to the fourth.
pub fn short_take(child_name: Str = "ls") -> Text {
  child = process(2, child_name)
  readings = List.filled_by(16, step => reading(step, if 2 <= step < 4 { [child][..] } else { [] }))
  take_of(versions.latest, readings)
}

pub const short_score = """
  0 on 1 72 68 1 sh
  250 on 2 79 56 2 ls
  500 off 1 72
  500 off 2 79
  750 on 1 79 56 1 sh
  1250 off 1 79
  1500 on 1 76 68 1 sh
  2000 off 1 76

  """

// The child's name is so long that a replay has to keep reading the file.
pub fn bulky_take() -> Text { short_take("x".repeat(100_000)) }

// A step is 50 ms and a beat is 200. Every reading has a new child, and so a note.
pub fn quick_take(steps: [ReadingStep], version: Version = versions.latest) -> Text {
  readings = steps.map(step => reading(step, [process(step + 2, "ls")]))
  take_of(version, readings, Settings { ..c_major, tempo: 300 })
}

// These processes are there at steps 0 and 6.
pub fn two_readings(processes: [Process]) -> Text {
  take_of(3, [0, 6].map(step => Reading { step, processes }), usual)
}

// It has a pause before step 12. Its line 6 is damaged, since it repeats the step before.
pub fn paused_and_damaged_take() -> Text {
  processes: List<Process> = [process(10, "sh"), process(11, "sleep")]
  readings = [0, 6, 12, 16, 16].map(step => Reading { step, follows_pause: step == 12, processes })
  take_of(4, readings, Settings { ..c_major, tempo: 300 })
}
