import file_details
import sim
import system { FakeDisk }
import tasks

fn disk_with_notes() -> FakeDisk {
  var disk = FakeDisk.new()
  disk.files["match.txt"] = copy "original".bytes
  disk
}

with Fs, Disk, FileInfo, FileControl = disk_with_notes()

fn saves(edit file: NotesFile, text: Str) -> Bool {
  file.save(text) catch _ { return false }
  true
}

test "someone else's changes are never overwritten" {
  run_as_written()
  var file = open("match.txt").0
  file.save("mine")
  Fs.files["match.txt"] = copy "theirs".bytes
  expect file.save("mine again") fails ChangedElsewhere {}
  expect Fs.files["match.txt"] == "theirs"
}

fn refusal(edit file: NotesFile) -> Text? {
  file.save("corrected") catch e { return "{e}" }
  none
}

const read_only = "the notes file is read-only"

test "root saves to a file just when someone has permission to write it" (is_linked: Bool) {
  run_as_written()
  Fs.ignores_modes = true
  file_details.make_symlink("match.txt", "link.txt")
  var file = open(if is_linked { "link.txt" } else { "match.txt" }).0
  (owner, group, others) = (each(4..8), each(0, 2, 5), each(0, 2, 5))
  file_details.chmod("match.txt", 64 * owner + 8 * group + others + each(0, 0o2000))

  if [owner, group, others].any(digit => digit is 2 | 3 | 6 | 7) {
    expect refusal(edit file) is none and Fs.files["match.txt"] == "corrected"
  } else {
    expect refusal(edit file) == read_only and Fs.files["match.txt"] == "original"
  }
}

test "anyone is told that a file is read-only, and can save once it isn't" {
  run_as_written()
  Fs.ignores_modes = each(true, false)
  Fs.files["archive/match.txt"] = copy "original".bytes
  var file = open("archive/match.txt").0
  file_details.chmod("archive/match.txt", 0o444)
  file_details.chmod("archive", each(0o755, 0o555))
  expect refusal(edit file) == read_only and Fs.files["archive/match.txt"] == "original"

  file_details.chmod("archive", 0o755)
  file_details.chmod("archive/match.txt", 0o644)
  expect refusal(edit file) is none and Fs.files["archive/match.txt"] == "corrected"
}

test "a file that becomes read-only while a save waits its turn isn't changed" {
  run_as_written()
  Fs.ignores_modes = true
  var file = open("match.txt").0

  // The first look at the file finds it as it was before the change.
  writable = file_details.metadata("match.txt", follow: true) else panic("it's there")
  file_details.chmod("match.txt", 0o444)
  FileInfo.stat.answer_next(:ok(writable))
  expect refusal(edit file) == read_only and Fs.files["match.txt"] == "original"
}

test "of several screens that save at once, one succeeds and the others are told" {
  run_as_written()
  opened = open("match.txt").0
  texts: List<Text> = ["first", "second", "third"]
  outcomes = tasks.map(texts, text => {
    var file = copy opened
    saves(edit file, text)
  })

  expect outcomes.count(is_saved => is_saved) == 1
  for at, is_saved in outcomes { expect is_saved == (Fs.files["match.txt"] == texts[at]) }
}

test "whatever the disk does, the file is whole, and a later save still works" {
  var file = open("match.txt").0, is_saved = false
  simulate(() => { is_saved = saves(edit file, "corrected") })
  Disk.restart(Sim.below(9))
  expect Fs.files["match.txt"] == "corrected"
    or (not is_saved and Fs.files["match.txt"] == "original")

  file.save("corrected again")
  expect Fs.files["match.txt"] == "corrected again"
}
