import sim
import system { FakeDisk }
import tasks

fn disk_with_notes() -> FakeDisk {
  var disk = FakeDisk.new()
  disk.files["match.txt"] = copy "original".bytes
  disk
}

with Fs, Disk, FileInfo, FileControl = disk_with_notes()

fn saves(edit file: NotesFile, text: Str) -> Bool {
  file.save(text) catch _ { return false }
  true
}

test "someone else's changes are never overwritten" {
  run_as_written()
  var file = open("match.txt").0
  file.save("mine")
  Fs.files["match.txt"] = copy "theirs".bytes
  expect file.save("mine again") fails ChangedElsewhere {}
  expect Fs.files["match.txt"] == "theirs"
}

test "of several screens that save at once, one succeeds and the others are told" {
  run_as_written()
  opened = open("match.txt").0
  texts: List<Text> = ["first", "second", "third"]
  outcomes = tasks.map(texts, text => {
    var file = copy opened
    saves(edit file, text)
  })

  expect outcomes.count(is_saved => is_saved) == 1
  for at, is_saved in outcomes { expect is_saved == (Fs.files["match.txt"] == texts[at]) }
}

test "whatever the disk does, the file is whole, and a later save still works" {
  var file = open("match.txt").0, is_saved = false
  simulate(() => { is_saved = saves(edit file, "corrected") })
  Disk.restart(Sim.below(9))
  expect Fs.files["match.txt"] == "corrected"
    or (not is_saved and Fs.files["match.txt"] == "original")

  file.save("corrected again")
  expect Fs.files["match.txt"] == "corrected again"
}
