// A scene runs the real main on a simulated machine. Those here try the command line. The others
// are in scenes/, which has a file for each subject, and what they share is in scenes/helpers/.
import codec
import server/scenarios { CommandResult, read_file, run_command, start_command, write_file }
import ./samples { reading, stat, status }
import ./scenes/helpers/takes { short_take, take_of }

// Unless a scene says otherwise, the tool is a job of an interactive shell.
pub fn with_tool(scene: fn()) {
  scenarios.run(main, autostart: false, () => {
    write_file("/proc/50/status", status(parent: 1, group: 50, session: 50))
    write_file("/proc/self/status", status(parent: 50, group: 60, session: 50))
    scene()
  })
}

test "a wrong pid or option records nothing" with scenarios {
  with_tool(() => {
    write_file("/proc/7000/stat", stat(7000, "sh", 1))
    if each(false, true) { write_file("/proc/5/stat", stat(5, "sh", 1, "Z")) }
    expect run_command("play 5 take")
      == CommandResult { exit_code: 1, stderr: "treeplay: no running process has the pid 5\n" }
    for option in ["--tempo 19", "--tempo 301", "--voices 0", "--voices 17", "--key h"] {
      expect run_command("play 7000 take {option}").exit_code == 2
    }

    expect read_file("take") is none
  })
}

test "a wrong choice of output is refused before any file is created" with scenarios {
  command = each("play 7000 new", "replay take --fast")
  (options, word) = each(
    ("--output hex --channels 1,17", "channels"),
    ("--output hex --channels=", "channels"),
    ("--channels 1", "channels"),
    ("--output text --channels {channels.all_but_drums}", "channels"),
    ("--output hex --range 60-70", "range"),
    ("--output hex --range -1-72", "range"),
    ("--output hex --range=", "range"),
    ("--range 48-72", "range"),
    ("--output text --range 0-127", "range"),
    ("--output wav", "output"),
    ("--output midi", "terminal"),
  )
  with_tool(() => {
    write_file("/proc/7000/stat", stat(7000, "sh", 1))
    write_file("take", short_take())
    outcome = run_command("{command} {options}", has_terminal: word == "terminal")
    expect outcome.exit_code == 2 and read_file("new") is none
    expect outcome.stdout == "" and outcome.stderr.contains(word)
  })
}

test "a terminal may show hex, or start a player whose MIDI is redirected" with scenarios {
  with_tool(() => {
    write_file("take", take_of(3, [reading(0, [])]))
    expect run_command("replay take --output hex", has_terminal: true).stdout.lines()
      == ["0 90 48 44", "125 80 48 40"]

    player = start_command("replay take --output midi", has_piped_output: true, has_terminal: true)
    expect player.wait_for_exit(1s) == 0 and codec.hex(player.stdout_bytes()) == "904844804840"
  })
}
