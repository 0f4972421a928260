// What the screen shows, and what each key does.
import extra/term_ui as ui
import ./app { App }
import ./source { Kind }

pub fn show(edit app: App) {
  ui.panel("Sources", () => {
    app.selected_kind =
      ui.list("kinds", Kind.all.size, app.selected_kind, row => { ui.label(Kind.all[row].label) })
    ui.text(Kind.all[app.selected_kind].fields().map(field => field.label).join(", "))
  })

  if ui.is_pressed(:char('q'), help: "quit") { ui.quit() }
  ui.key_help()
}
