// scoreboard NOTES
//
// Replays a cricket match from ball-by-ball notes, with live figures for a commentator.
import cli
import io
import screen_io { ScreenIo }
import system
import terminal
import extra/term_ui as ui
import ./app { App, Pace }
import ./notes
import ./notes_file { NotesFile }
import ./replay { Replay }
import ./view

// Replays the cricket match in NOTES, with live figures for a commentator.
data Options {
  file: cli.File,
  pace: Pace = 2s,  // the time between balls, such as 500ms or 30s
}

Options is cli.Cli { file as "NOTES", pace as "--pace TIME" }

// The program writes nothing but the notes.
claim never uses files except [files.read, save_notes]

// How long the program has to finish after a signal such as SIGTERM.
const time_to_stop = 5s

type State { app: App, file: NotesFile }

fn save_notes(edit state: State) {
  // It saves every line, whether or not it has been shown.
  claim never uses files except [NotesFile.save]
  claim before NotesFile.save(_, text) {
    spec lines = (old state).app.replay.all_lines()
    if lines.size > 0 { text.parts('\n') == notes.texts_of(lines) }
  }

  // The notes are only marked as saved once they have been.
  claim if succeeds { NotesFile.save returned _ }
  claim state.app.saving == if succeeds { :saved } else { :failed }

  state.app.saving = :failed
  state.file.save(state.app.replay.whole_text())
  state.app.saving = :saved
}

// The commentary can't wait for a disk, so play goes on after a failure. The save is tried again at
// the next correction or undo, and at the end.
fn save_if_due(edit state: State) {
  // A save is only skipped if the file and the notes are both as they were opened.
  claim if (old state).app.saving is :due and state.app.saving is :saved {
    save_notes returned _ or (state.file.is_untouched and state.app.replay.versions().size == 1)
  }

  if state.app.saving is not :due { return }

  // A read-only file never had the corrections, so once they're all undone there's nothing to save.
  if state.file.is_untouched and not state.app.replay.has_corrections() {
    state.app.saving = :saved
    return
  }

  save_notes(edit state) catch e { state.app.notify("Not saved: {e}") }
}

// Takes over the terminal, runs the view until it ends, and then puts the terminal back.
fn run_on_screen(edit state: State) -> ui.Ending {
  (ending, received) = terminal.full_screen(time_to_stop, screen => with ScreenIo = screen.io() {
    ui.run(edit state, (edit draft, edit provider) => with ui.View = edit provider {
      view.show(edit draft.app)
      save_if_due(edit draft)
    })
  })

  // If a signal stopped the program, it exits by that signal once main has returned.
  if received is some(signal) { Signals.exit_with_signal(signal) }
  ending
}

fn main() -> u8 {
  options = cli.read<Options>("scoreboard") catch e { return cli.report(e) }
  (file, text) = notes_file.open(options.file.path()) catch e {
    return io.report(1, "scoreboard: {e}")
  }

  lines = notes.parse(text) catch bad {
    return io.report(1, "scoreboard: line {bad.number}: {system.unquoted_line(bad.message)}")
  }

  var state = State { app: App { replay: Replay.new(lines), pace: options.pace }, file }
  ending = run_on_screen(edit state) catch e {
    return io.report(1, "scoreboard: can't use the terminal: {e}")
  }

  if state.app.saving is not :saved {
    save_notes(edit state) catch e {
      Console.print(state.app.replay.whole_text())
      return io.report(
        1,
        "scoreboard: the corrected notes are printed above, as they couldn't be saved: {e}",
      )
    }
  }

  match ending {
    :quit => 0
    :interrupted => 130  // as a shell reports Ctrl-C
  }
}
