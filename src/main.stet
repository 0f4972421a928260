// cite MEMO
//
// Builds the footnotes and the bibliography of a legislative memo. Every change is saved in MEMO.
import cli
import io
import screen_io { ScreenIo }
import system
import terminal
import extra/term_ui as ui
import ./app { App }
import ./document { Document }
import ./export
import ./memo_file { MemoFile }
import ./screens/output
import ./view

// Builds the footnotes and the bibliography of a memo, and keeps its sources in the file MEMO.
data Options { memo: cli.File }

Options is cli.Cli { memo as "MEMO" }

// How long the program has to finish after a signal such as SIGTERM.
const time_to_stop = 5s
const save_interval = 250ms

data Failure { message: Text }

type State { app: App, file: MemoFile, saved_revision: Int = 0 }

fn State.save_changes(edit self, path: Path) {
  if @saved_revision == @app.work.revision { return }
  @file.save(path, @app.work.memo)
  @saved_revision = @app.work.revision
}

// After a failure the work goes on, with a warning, and the save is tried again.
fn State.autosave(edit self, path: Path) {
  if ui.every("save", save_interval) {
    @app.save_error = none
    @save_changes(path) catch e { @app.save_error = "{e.unquoted()}" }
  }
}

// For water.json, this writes water-notes.txt or water-notes.html in the working folder.
fn write_export(memo_path: Path, written: Document, request: output.Request) -> output.Export {
  // An existing file is replaced only if the user has agreed.
  claim if not request.may_replace { io.save never called }

  memo_name = memo_path.display().split('/').last() else panic("a split has at least one part")
  name = "{memo_name.trim_suffix(".json")}-notes.{request.format.extension}"
  contents = export.encode(written, request.format)
  {
    if request.may_replace {
      io.save("./{name}", contents)
    } else {
      io.save_new("./{name}", contents)
    }
  } catch e {
    return if e.reason is :exists {
      :exists(request.format, name)
    } else {
      :failed("{e.unquoted()}")
    }
  }

  :written(name)
}

fn run(path: Path) -> ui.Ending {
  (file, memo) = memo_file.open(path) catch e {
    match e {
      io.Error(problem) => fail Failure { message: "can't read the memo: {problem.unquoted()}" }
      memo_file.Damaged(damaged) => fail Failure {
        message: "that file isn't a valid memo: {damaged.reason}",
      }
    }
  }

  var state = State { app: App(memo), file }
  (ending, received) = terminal.full_screen(time_to_stop, screen => with ScreenIo = screen.io() {
    // The mouse is left to the terminal, so that a citation can be selected and copied.
    ui.run(
      edit state,
      ui.Options { uses_mouse: false },
      (edit draft, edit provider) => with ui.View = edit provider {
        view.show(edit draft.app)
        draft.autosave(path)
        if draft.app.export is :requested(request) {
          draft.app.export = write_export(path, draft.app.work.written, request)
        }
      },
    )
  }) catch e {
    fail Failure { message: "can't use the terminal: {e}" }
  }

  // This takes effect when main returns.
  if received is some(signal) { Signals.exit_with_signal(signal) }

  state.save_changes(path) catch e {
    Console.print(memo_file.encode(state.app.work.memo))
    fail Failure { message: "can't save the memo, so it's printed above: {e.unquoted()}" }
  }

  ending
}

fn main() -> u8 {
  options = cli.read<Options>("cite") catch e { return cli.report(e) }
  ending = run(options.memo.path()) catch failure {
    return io.report(1, "cite: {system.unquoted_line(failure.message)}")
  }

  match ending {
    :quit => 0
    :interrupted => 130  // as a shell reports Ctrl-C
  }
}
