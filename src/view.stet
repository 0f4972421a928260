// The frame around the screens, and the keys that they share.
import extra/term_ui as ui
import ./app { App }

pub fn show(edit app: App) {
  app.sources.show(edit app.work)
  if not app.sources.is_editing() and ui.is_pressed(:char('q'), help: "quit") { ui.quit() }
  ui.key_help()
}
