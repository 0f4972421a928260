// Types into the whole interface, with no terminal.
import extra/term_ui as ui
import /src/app { App }
import /src/helpers { bill_and_report, string_cites }
import /src/memo { Cite, Memo }
import /src/view

pub const up = "\x1b[A"
pub const down = "\x1b[B"
pub const home = "\x1b[H"
pub const end = "\x1b[F"
pub const escape = "\x1b"
pub const backspace = "\x7f"
pub const interrupt = "\x03"
pub const to_remark = "\x12"
pub const save = "\x13"
pub const next_signal = "\x14"
pub const clear_line = "\x15"

pub data Driver { app: App, session: ui.Session }

pub fn Driver.new(take memo: Memo = Memo.new()) -> Driver {
  Driver { app: App(memo), session: ui.Session.new((80, 24)) }
}

// Returns the text that's then on the screen.
pub fn Driver.screen_after(edit self, keys: Str) -> Text {
  @session.send_keys(keys)
  @session.render((edit provider) => with ui.View = edit provider { view.show(edit @app) }).text()
}

pub fn Driver.press(edit self, keys: Str) { _ = @screen_after(keys) }

pub fn Driver.notes_after(edit self, keys: Str) -> List<Text> {
  @press(keys)
  @app.work.written.notes.map(note => note.line.plain())
}

// A user who is looking at the list of these footnotes, which cite `bill_and_report`'s sources.
pub fn user_with(footnotes: [List<Cite>]) -> Driver {
  var user = Driver(bill_and_report(footnotes))
  user.press("2")
  user
}

// A user who has selected this citation of this footnote, both counted from 1.
pub fn user_at(footnote: Size, cite: Size, take memo: Memo = string_cites()) -> Driver {
  var user = Driver(memo)
  above = user.app.work.memo.footnotes[..footnote - 1].sum(earlier => earlier.cites.size)
  user.press("2{down.repeat(above + cite - 1)}")
  user
}

pub fn user_with_long_footnote() -> Driver {
  var user = user_at(4, 1)
  for page in 101..=160 { user.press("ccbo\r{page}\r") }
  user
}
