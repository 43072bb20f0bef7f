// These tests run the real main on a fake terminal. Time is simulated, so waiting takes no time.
import file_details
import sockets { FakeSignals }
import system { FakeDisk, FakeEnv, FakeLog, FakeStdin, FakeStdout }
import unix { FakeTerminal }

const match_notes = "innings: Town = Ames, Bell\n2\n4\n6\n"

fn disk_with_notes() -> FakeDisk {
  var disk = FakeDisk.new()
  disk.files["match.txt"] = copy match_notes.bytes
  disk
}

with Env = FakeEnv { vars: Map(), arguments: ["match.txt"] },
  Fs, Disk, FileInfo, FileControl = disk_with_notes(),
  Log = FakeLog.new(),
  Signals = FakeSignals.new(),
  Stdin = FakeStdin { input: [], stays_open: true },
  Stdout, Console = FakeStdout.new(),
  Terminal = FakeTerminal.new()

test "the match plays, q quits, and the terminal is put back" {
  // If the q were lost, the program would rightly keep running.
  run_as_written()
  Stdin.after(1s, " ")
  Stdin.after(10s, "q")
  expect main() == 0 and Terminal.mode is :normal
  expect Stdout.out.contains("SIX")
}

test "Ctrl-C isn't a success" {
  run_as_written()
  Stdin.after(1s, "\x03")
  expect main() == 130
}

test "the terminal is put back after SIGTERM" {
  run_as_written()  // If the signal were lost, the program would rightly keep running.
  Signals.after(1s, :term)
  _ = main()
  expect Terminal.mode is :normal and Signals.exit_signal == :term
}

test "it says so if there's no terminal" {
  Terminal.attached = false
  expect main() == 1 and Log.lines.any(line => line.contains("can't use the terminal"))
}

test "a mistake in the notes is reported before the screen opens" {
  run_as_written()
  Fs.files["match.txt"] = copy "innings: Town\nfour\n".bytes
  expect main() == 1
  expect Log.lines == [`scoreboard: line 2: "four" isn't runs, an extra or a dismissal`]
}

test "so is a batter who isn't in the list" {
  run_as_written()
  town = "innings: Town = Ames, Bell, Cole, Dean\nbowler: Khan\nbowled\nbatter: Deen\n1\n"
  Fs.files["match.txt"] = copy town.bytes
  expect main() == 1
  expect Log.lines == [`scoreboard: line 4: "Deen" isn't in the list for Town`]
}

test "a missing file is reported" {
  run_as_written()
  Env.arguments = ["other.txt"]
  expect main() == 1 and Log.lines.any(line => line.contains("no such file"))
}

test "a pace of nothing is refused" {
  run_as_written()
  Env.arguments = ["match.txt", "--pace", "0s"]
  expect main() == 2
}

// Shows the first two balls, and corrects the second to a single.
const correction_keys = "n\x1b[C\x1b[Ce\x151\r"
const corrected_notes = "innings: Town = Ames, Bell\n2\n1\n6\n"

test "a correction is saved at once, with the rest of the file as it was" {
  run_as_written()
  Fs.files["match.txt"] = copy "# Mine\r\ninnings: T\r\n 2 # cut\r\n4\r\n\r\n6".bytes
  Stdin.after(1s, "{correction_keys}iwd\r")
  Stdin.after(2s, "\x03")
  expect main() == 130
  expect Fs.files["match.txt"] == "# Mine\r\ninnings: T\r\n 2 # cut\r\n1\r\nwd\r\n\r\n6"
}

test "corrections that can't be saved are printed at the end" {
  run_as_written()
  Fs.free_bytes = 0
  Stdin.after(1s, correction_keys)
  Stdin.after(2s, "q")
  expect main() == 1 and Fs.files["match.txt"] == match_notes
  expect Stdout.out.contains("Corrections not saved") and Stdout.out.contains(corrected_notes)
}

const archived_notes = "innings: Town = Ames, Bell, Cole\nbowler: Khan\n4\n1\n"

fn archive_notes(is_root: Bool) {
  Fs.files["match.txt"] = copy archived_notes.bytes
  file_details.chmod("match.txt", 0o444)
  Fs.ignores_modes = is_root
}

test "a correction to a read-only file is shown and printed, and isn't saved" {
  run_as_written()
  archive_notes(is_root: each(true, false))
  Stdin.after(1s, "n\x1b[Ce\x156\r")
  Stdin.after(2s, "q")
  expect main() == 1 and Fs.files["match.txt"] == archived_notes
  expect Stdout.out.contains("Town 6/0") and Stdout.out.contains("the notes file is read-only")
  expect Stdout.out.contains(archived_notes.replace("4", "6"))
}

test "a read-only file plays like any other" {
  run_as_written()
  archive_notes(is_root: each(true, false))
  Stdin.after(1s, "n\x1b[C")
  Stdin.after(2s, "q")
  expect main() == 0 and Stdout.out.contains("Town 4/0") and Log.lines.is_empty()
}

test "a correction keeps a byte order mark, and a removed line stays as a comment" {
  run_as_written()
  Fs.files["match.txt"] = copy "\u{feff}innings: T\r\n2\r\n4 # é\r\n6\r\n".bytes
  Stdin.after(1s, "n\x1b[C\x1b[Cx\r")
  Stdin.after(2s, "q")
  expect main() == 0
  expect Fs.files["match.txt"] == "\u{feff}innings: T\r\n2\r\n# removed: 4 # é\r\n6\r\n"
}

test "corrections that can't be saved are printed after a hangup too" {
  run_as_written()
  Fs.free_bytes = 0
  Stdin.after(1s, correction_keys)
  Signals.after(2s, :hup)
  expect main() == 1 and Stdout.out.contains(corrected_notes)
}

test "corrections that can't be saved are printed even if the terminal can't be put back" {
  run_as_written()
  Fs.free_bytes = 0
  Terminal.set_input_mode.answer_next(:done(:normal))
  Terminal.set_input_mode.answer_next(:failed(:other))
  Stdin.after(1s, correction_keys)
  Stdin.after(2s, "q")
  expect main() == 1 and Stdout.out.contains(corrected_notes)
}
