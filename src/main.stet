// scoreboard NOTES
//
// Replays a cricket match from ball-by-ball notes, with live figures for a commentator.
import cli
import io
import screen_io { ScreenIo }
import system
import terminal
import extra/term_ui as ui
import ./app { App, Pace }
import ./notes
import ./notes_file { NotesFile }
import ./replay { Replay }
import ./view

// Replays the cricket match in NOTES, with live figures for a commentator.
data Options {
  file: cli.File,
  pace: Pace = 2s,  // the time between balls, such as 500ms or 30s
}

Options is cli.Cli { file as "NOTES", pace as "--pace TIME" }

// How long the program has to finish after a signal such as SIGTERM.
const time_to_stop = 5s

type State { app: App, file: NotesFile }

// The commentary can't wait for a disk, so play goes on after a failure. The save is tried again at
// the next correction, and at the end.
fn save_if_due(edit state: State) {
  if state.app.saving is not :due { return }
  state.app.saving = :saved
  state.file.save(state.app.replay.whole_text()) catch e {
    state.app.saving = :failed
    state.app.notice = "Not saved: {e}"
  }
}

// Takes over the terminal, runs the view until it ends, and then puts the terminal back.
fn run_on_screen(edit state: State) -> ui.Ending {
  (ending, received) = terminal.full_screen(time_to_stop, screen => with ScreenIo = screen.io() {
    ui.run(edit state, (edit draft, edit provider) => with ui.View = edit provider {
      view.show(edit draft.app)
      save_if_due(edit draft)
    })
  })

  // If a signal stopped the program, it exits by that signal once main has returned.
  if received is some(signal) { Signals.exit_with_signal(signal) }
  ending
}

fn main() -> u8 {
  options = cli.read<Options>("scoreboard") catch e { return cli.report(e) }
  (file, text) = notes_file.open(options.file.path()) catch e {
    return io.report(1, "scoreboard: {e}")
  }

  lines = notes.parse(text) catch bad {
    return io.report(1, "scoreboard: line {bad.number}: {system.unquoted_line(bad.message)}")
  }

  var state = State { app: App { replay: Replay.new(lines), pace: options.pace }, file }
  ending = run_on_screen(edit state) catch e {
    return io.report(1, "scoreboard: can't use the terminal: {e}")
  }

  if state.app.saving is not :saved {
    corrected = state.app.replay.whole_text()
    state.file.save(corrected) catch e {
      Console.print(corrected)
      return io.report(
        1,
        "scoreboard: the corrected notes are printed above, as they couldn't be saved: {e}",
      )
    }
  }

  match ending {
    :quit => 0
    :interrupted => 130  // as a shell reports Ctrl-C
  }
}
