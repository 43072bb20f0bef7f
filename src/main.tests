// These tests run the real main on a fake terminal. Time is simulated, so waiting takes no time.
import file_details
import sockets { FakeSignals }
import system { FakeDisk, FakeEnv, FakeLog, FakeStdin, FakeStdout }
import tasks
import unix { FakeTerminal }
import extra/tui
import ./desk { clear, down, right, up }
import ./samples { text_of, town }

const match_notes = "innings: Town = Ames, Bell\n2\n4\n6\n"

fn disk_with_notes() -> FakeDisk {
  var disk = FakeDisk.new()
  disk.files["match.txt"] = copy match_notes.bytes
  disk
}

with Env = FakeEnv { vars: Map(), arguments: ["match.txt"] },
  Fs, Disk, FileInfo, FileControl = disk_with_notes(),
  Log = FakeLog.new(),
  Signals = FakeSignals.new(),
  Stdin = FakeStdin { input: [], stays_open: true },
  Stdout, Console = FakeStdout.new(),
  Terminal = FakeTerminal.new()

test "the match plays, q quits, and the terminal is put back" {
  // If the q were lost, the program would rightly keep running.
  run_as_written()
  Stdin.after(1s, " ")
  Stdin.after(10s, "q")
  expect main() == 0 and Terminal.mode is :normal
  expect Stdout.out.contains("SIX")
}

test "Ctrl-C isn't a success" {
  run_as_written()
  Stdin.after(1s, "\x03")
  expect main() == 130
}

test "the terminal is put back after SIGTERM" {
  run_as_written()  // If the signal were lost, the program would rightly keep running.
  Signals.after(1s, :term)
  _ = main()
  expect Terminal.mode is :normal and Signals.exit_signal == :term
}

test "a missing terminal is reported" {
  Terminal.attached = false
  expect main() == 1 and Log.lines.any(line => line.contains("can't use the terminal"))
}

test "a mistake in the notes is reported before the screen opens" {
  run_as_written()
  Fs.files["match.txt"] = copy "innings: Town\nfour\n".bytes
  expect main() == 1
  expect Log.lines == [`scoreboard: line 2: "four" isn't runs, an extra or a dismissal`]
}

test "a batter who isn't in the list is reported before the screen opens" {
  run_as_written()
  Fs.files["match.txt"] = text_of("{town};bowled;batter: Deen;1;").into_bytes()
  expect main() == 1
  expect Log.lines == [`scoreboard: line 4: "Deen" isn't in the list for Town`]
}

test "a missing file is reported" {
  run_as_written()
  Env.arguments = ["other.txt"]
  expect main() == 1 and Log.lines.any(line => line.contains("no such file"))
}

test "a pace of nothing is refused" {
  run_as_written()
  Env.arguments = ["match.txt", "--pace", "0s"]
  expect main() == 2
}

// Shows the first two balls, and corrects the second to a single.
const correction_keys = "n\x1b[C\x1b[Ce\x151\r"
const corrected_notes = "innings: Town = Ames, Bell\n2\n1\n6\n"

test "a correction is saved at once, with the rest of the file as it was" {
  run_as_written()
  Fs.files["match.txt"] = copy "# Mine\r\ninnings: T\r\n 2 # cut\r\n4\r\n\r\n6".bytes
  Stdin.after(1s, "{correction_keys}iwd\r")
  Stdin.after(2s, "\x03")
  expect main() == 130
  expect Fs.files["match.txt"] == "# Mine\r\ninnings: T\r\n 2 # cut\r\n1\r\nwd\r\n\r\n6"
}

test "corrections that can't be saved are printed at the end" {
  run_as_written()
  Fs.free_bytes = 0
  Stdin.after(1s, correction_keys)
  Stdin.after(2s, "q")
  expect main() == 1 and Fs.files["match.txt"] == match_notes
  expect Stdout.out.contains("Corrections not saved") and Stdout.out.contains(corrected_notes)
}

const three_balls = text_of("{town};4;1;2;")

// The test runs both as root and as another user.
fn read_only_three_balls() {
  Fs.files["match.txt"] = copy three_balls.bytes
  file_details.chmod("match.txt", 0o444)
  Fs.ignores_modes = each(true, false)
}

test "a correction to a read-only file is shown and printed, and isn't saved" {
  run_as_written()
  read_only_three_balls()
  Stdin.after(1s, "n\x1b[Ce\x156\r")
  Stdin.after(2s, "q")
  expect main() == 1 and Fs.files["match.txt"] == three_balls
  expect Stdout.out.contains("Town 6/0") and Stdout.out.contains("the notes file is read-only")
  expect Stdout.out.contains(three_balls.replace("4", "6"))
}

test "a read-only file plays like any other" {
  run_as_written()
  read_only_three_balls()
  Stdin.after(1s, "n\x1b[C")
  Stdin.after(2s, "q")
  expect main() == 0 and Stdout.out.contains("Town 4/0") and Log.lines.is_empty()
}

test "a correction keeps a byte order mark, and a removed line stays as a comment" {
  run_as_written()
  Fs.files["match.txt"] = copy "\u{feff}innings: T\r\n2\r\n4 # é\r\n6\r\n".bytes
  Stdin.after(1s, "n\x1b[C\x1b[Cx\r")
  Stdin.after(2s, "q")
  expect main() == 0
  expect Fs.files["match.txt"] == "\u{feff}innings: T\r\n2\r\n# removed: 4 # é\r\n6\r\n"
}

test "corrections that can't be saved are printed after a hangup too" {
  run_as_written()
  Fs.free_bytes = 0
  Stdin.after(1s, correction_keys)
  Signals.after(2s, :hup)
  expect main() == 1 and Stdout.out.contains(corrected_notes)
}

test "corrections that can't be saved are printed even if the terminal can't be put back" {
  run_as_written()
  Fs.free_bytes = 0
  Terminal.set_input_mode.answer_next(:done(:normal))
  Terminal.set_input_mode.answer_next(:failed(:other))
  Stdin.after(1s, correction_keys)
  Stdin.after(2s, "q")
  expect main() == 1 and Stdout.out.contains(corrected_notes)
}

// Shows the three balls, and corrects the 1 to a 6.
const slip = "nn3{up}e{clear}6\r"

// Runs main, and calls `watch` beside it half a second after the start.
fn main_while(watch: fn()) -> u8 {
  (code, _) = tasks.all(
    () => main(),
    () => {
      _ = tasks.sleep(500ms)
      watch()
    },
  )

  code
}

// Waits a second, and returns what's then on the screen.
fn next_screen() -> Text {
  _ = tasks.sleep(1s)
  var screen = tui.Pane.new(80, 24, 0)
  _ = screen.push(Stdout.out)
  screen.frame(0).text()
}

test "undoing every correction saves the bytes that were opened, at once" {
  run_as_written()
  opened = "{town};  4;1;2".replace(";", "\r\n")
  Fs.files["match.txt"] = copy opened.bytes
  Stdin.after(1s, "nn3{up}{up}e{clear}0\r{down}x\r{down}iwd\r")
  Stdin.after(2s, "uuu")
  Stdin.after(3s, "q")
  code = main_while(() => {
    expect next_screen().contains("Town 3/0")
    expect Fs.files["match.txt"] == opened.replace("  4\r\n1", "0\r\n# removed: 1") + "\nwd"
    expect next_screen().contains(`Undone: "0" is "4" again.`) and Fs.files["match.txt"] == opened
  })

  expect code == 0 and Fs.files["match.txt"] == opened
}

test "typing after a refused e leaves a saved correction in the file" {
  run_as_written()
  opened = text_of("{town};4;1;bowled;innings: City;1;")
  Fs.files["match.txt"] = copy opened.bytes
  Stdin.after(1s, "{right.repeat(3)}e{clear}6\r{right}{right}ecaught Reid\r")
  Stdin.after(2s, "\x03")
  expect main() == 130 and Fs.files["match.txt"] == opened.replace("4\n1", "4\n6")
}

test "a read-only file has nothing left to save once every correction is undone" {
  run_as_written()
  read_only_three_balls()
  Stdin.after(1s, slip)
  Stdin.after(2s, "u")
  Stdin.after(3s, "q")
  code = main_while(() => {
    expect next_screen().contains("Corrections not saved")
    screen = next_screen()
    expect screen.contains(`Undone: "6" is "1" again.`) and not screen.contains("not saved")
  })

  expect code == 0 and Log.lines.is_empty() and not Stdout.out.contains("innings: Town")
  expect Fs.files["match.txt"] == three_balls
}

test "corrections to a read-only file that weren't undone are printed" {
  run_as_written()
  read_only_three_balls()
  Stdin.after(1s, "{slip}{down}e{clear}3\ru")
  Stdin.after(2s, "q")
  code = main_while(() => {
    expect next_screen().contains("Not saved: the notes file is read-only")
  })

  expect code == 1 and Stdout.out.contains(three_balls.replace("1", "6"))
  expect Fs.files["match.txt"] == three_balls
}

test "a correction that reached a file which was read-only at first is taken out of it" {
  run_as_written()
  read_only_three_balls()
  Stdin.after(1s, slip)
  Stdin.after(2s, "{down}e{clear}3\r")
  Stdin.after(3s, "uuq")
  code = main_while(() => {
    expect next_screen().contains("Corrections not saved")
    file_details.chmod("match.txt", 0o644)
    expect not next_screen().contains("not saved") and Fs.files["match.txt"] != three_balls
  })

  expect code == 0 and Fs.files["match.txt"] == three_balls
}

test "an undo that can't be saved is reported as a correction is" {
  run_as_written()
  Fs.files["match.txt"] = copy three_balls.bytes
  Stdin.after(1s, slip)
  Stdin.after(2s, "u")
  Stdin.after(3s, "q")
  corrected = three_balls.replace("1", "6")
  code = main_while(() => {
    expect next_screen().contains("Press u to undo") and Fs.files["match.txt"] == corrected
    match each(0..3) {
      0 => file_details.chmod("match.txt", 0o444)
      1 => Fs.free_bytes = 0
      else => Fs.files["match.txt"].extend("4\n")
    }

    screen = next_screen()
    expect screen.contains("Corrections not saved") and screen.contains("Not saved: ")
  })

  expect code == 1 and Stdout.out.contains(three_balls)
  expect Fs.files["match.txt"].starts_with(corrected)
}

test "from a pace that's between two steps, +, = and - go to the nearest" {
  run_as_written()
  (key, pace) = each(("=", "500ms"), ("+", "500ms"), ("-", "1s"))
  Env.arguments = ["match.txt", "--pace", "750ms"]
  Stdin.after(1s, "1")
  Stdin.after(2s, key)
  Stdin.after(3s, "q")
  code = main_while(() => {
    expect next_screen().lines()[0].contains("· 750ms a ball")
    expect next_screen().lines()[0].contains("· {pace} a ball")
  })

  expect code == 0
}

test "Ctrl-C in a dialog quits, with earlier corrections saved and not the one being typed" {
  run_as_written()
  Fs.files["match.txt"] = copy three_balls.bytes
  Stdin.after(1s, "nne{clear}6\re{clear}3")
  Stdin.after(2s, "\x03")
  code = main_while(() => { expect next_screen().contains("Correct this line") })

  expect code == 130 and Fs.files["match.txt"] == text_of("{town};4;1;6;")
}

test "Ctrl-C quits from the dialog that says there's nothing to correct" {
  run_as_written()
  Fs.files["match.txt"] = copy three_balls.bytes
  Stdin.after(1s, "e")
  Stdin.after(2s, "\x03")
  code = main_while(() => { expect next_screen().contains("No line has been shown yet.") })

  expect code == 130 and Fs.files["match.txt"] == three_balls
}
