// How files in /proc are found and read, for both procfs.stet and job_control.stet.
import io

// Returns the pid of every process, in order of name.
pub fn pids() -> List<Int> {
  io.list_names("/proc").filter_map(name => name.parse_digits(10))
}

// Returns none if what's being read has vanished, or belongs to a user who keeps it private.
pub fn unless_hidden<T: Owned>(folder: Path, look: fn() -> T fails io.Error) -> T? {
  look() catch e {
    // Linux fails with ESRCH, which arrives as :other, if the process exits during the read.
    if e.reason is :missing | :denied or (e.reason is :other and not io.exists(folder)) {
      return none
    }

    fail e
  }
}

// Returns the first word after a label, in a file with lines such as "State: S (sleeping)".
pub fn labeled_word(file: [u8], label: Str) -> [u8]? {
  for line in file.split('\n') {
    if line.strip_prefix(label) is some(value) { return value.words().first() }
  }

  none
}

pub fn labeled_number(file: [u8], label: Str, radix: u8 = 10) -> Int? {
  require radix is 8 | 10

  (try labeled_word(file, label)).parse_digits(radix)
}
