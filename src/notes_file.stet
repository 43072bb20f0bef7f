// The file that the notes came from, to which corrections are saved.
import file_details
import io

pub type NotesFile {
  path: Path,
  // What the file may hold if nobody else has changed it. There's more than one after a save has
  // failed, since that may still have been written.
  expected: List<Frozen<Text>>,
  // Whether no save has tried to write it yet. One that finds it read-only doesn't try.
  pub readonly is_untouched: Bool = true,
}

pub type ChangedElsewhere {}

ChangedElsewhere is Shown {
  fn text(self) -> LogLine { "something else has changed the notes file" }
}

pub type ReadOnly {}

ReadOnly is Shown {
  fn text(self) -> LogLine { "the notes file is read-only" }
}

// The screen stands still during a save, so it doesn't wait long for another program's.
const longest_wait = 2s

pub fn open(take path: Path) -> (NotesFile, Text) {
  text = io.read_text(path)
  (NotesFile { path, expected: [Frozen.of(text)] }, text)
}

// Replaces the file whole, unless it's read-only, or that would lose someone else's changes.
pub fn NotesFile.save(edit self, text: Str) {
  claim never uses files except [files.read, io.update]
  claim before io.update(path) { path.display() == (old @path).display() }
  claim if succeeds { io.update returned _ }
  claim @is_untouched == (old @is_untouched and io.update never called)

  // In a read-only folder, the update would fail first, and not say that the file is read-only.
  refuse_if_read_only(@path)
  @is_untouched = false
  @expected.push(Frozen.of(Text(text)))
  io.update(@path, wait: longest_wait, contents => {
    claim succeeds
      == (refuse_if_read_only returned _
        and contents is some(found)
        and @expected.any(known => known.bytes == found))
    claim if succeeds { result == text }

    // It may have been marked while this waited for its turn.
    refuse_if_read_only(@path)
    if not (contents is some(found) and @expected.any(known => known.bytes == found)) {
      fail ChangedElsewhere {}
    }

    copy text.bytes
  })

  @expected = [Frozen.of(Text(text))]
}

// The system would let root replace such a file, so this goes by its mode.
fn refuse_if_read_only(path: Path) {
  claim succeeds
    == (last file_details.metadata returned found
      and not (found is some(file) and (file.mode & 0o222) == 0))

  details = file_details.metadata(path, follow: true) else return
  if (details.mode & 0o222) == 0 { fail ReadOnly {} }
}
