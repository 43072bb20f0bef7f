// The file that the notes came from, to which corrections are saved.
import io

pub type NotesFile {
  path: Path,
  // What the file may hold if nobody else has changed it. There's more than one after a save has
  // failed, since that may still have been written.
  expected: List<Frozen<Text>>,
}

pub type ChangedElsewhere {}

ChangedElsewhere is Shown {
  fn text(self) -> LogLine { "something else has changed the notes file" }
}

// The screen stands still during a save, so it doesn't wait long for another program's.
const longest_wait = 2s

pub fn open(take path: Path) -> (NotesFile, Text) {
  text = io.read_text(path)
  (NotesFile { path, expected: [Frozen.of(text)] }, text)
}

// Replaces the file whole, unless that would lose someone else's changes.
pub fn NotesFile.save(edit self, text: Str) {
  claim never uses files except [io.update]
  claim before io.update(path) { path.display() == (old @path).display() }
  claim if succeeds { io.update returned _ }

  @expected.push(Frozen.of(Text(text)))
  io.update(@path, wait: longest_wait, contents => {
    claim succeeds == (contents is some(found) and @expected.any(known => known.bytes == found))
    claim if succeeds { result == text }

    if not (contents is some(found) and @expected.any(known => known.bytes == found)) {
      fail ChangedElsewhere {}
    }

    copy text.bytes
  })

  @expected = [Frozen.of(Text(text))]
}
