// test/job_control.py compares these answers with Linux's. Here are the cases that it can't
// arrange.
import system { FakeDisk }
import ./samples { status }

with Fs, Disk, FileInfo, FileControl = FakeDisk.new()

fn show(name: Str, text: Str) {
  io.make_folders("/proc/{name}")
  io.save("/proc/{name}/status", text)
}

test "a container's first process can be a job's shell, but the machine's can't" {
  show("self", status(parent: 1, group: 20, session: 1))
  show("1", status(parent: 0, group: 1, session: 1))
  show("2", status(parent: 0, group: 0, session: 0))
  expect is_group_attended()
  show("2", status(parent: 0, group: 0, session: 0).replace("\tsh\n", "\tkthreadd\n"))
  expect not is_group_attended()
}

test "a parent that's hidden isn't taken for a shell" {
  show("self", status(parent: 10, group: 20, session: 10))
  show("10", status(parent: 1, group: 10, session: 10))
  expect is_group_attended()
  Fs.denied = ["/proc/10/status"]
  expect not is_group_attended()
}

test "a peer counts until its last thread has ended" {
  threads = each(1, 2)
  show("self", status(parent: 1, group: 20, session: 10))
  show("10", status(parent: 1, group: 10, session: 10))
  show("20", status(parent: 10, group: 20, session: 10, state: "Z (zombie)", threads: threads))
  expect is_group_attended() == (threads == 2)
}
