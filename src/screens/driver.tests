// Types into the whole interface, with no terminal.
import extra/term_ui as ui
import /src/app { App }
import /src/memo { Memo }
import /src/view

pub const up = "\x1b[A"
pub const down = "\x1b[B"
pub const home = "\x1b[H"
pub const end = "\x1b[F"
pub const escape = "\x1b"
pub const backspace = "\x7f"
pub const interrupt = "\x03"
pub const to_remark = "\x12"
pub const save = "\x13"
pub const next_signal = "\x14"
pub const clear_line = "\x15"

pub data Driver { app: App, session: ui.Session }

pub fn Driver.new(take memo: Memo = Memo.new()) -> Driver {
  Driver { app: App(memo), session: ui.Session.new((80, 24)) }
}

// Returns the text that's then on the screen.
pub fn Driver.screen_after(edit self, keys: Str) -> Text {
  @session.send_keys(keys)
  @session.render((edit provider) => with ui.View = edit provider { view.show(edit @app) }).text()
}

pub fn Driver.press(edit self, keys: Str) { _ = @screen_after(keys) }
