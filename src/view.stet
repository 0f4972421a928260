// The frame around the screens, and the keys that they share.
import extra/term_ui as ui
import ./app { App, Tab }
import ./screens/output
import ./screens/widgets

pub fn show(edit app: App) {
  show_tabs(app)
  ui.with_size((_, rows) => {
    show_screen(edit app)

    // These can wrap, but mustn't push out the input that has the cursor.
    ui.column(height: :at_most(max(rows - widgets.smallest_panel, 0)), () => {
      if app.save_error is some(reason) { ui.text("Not saved: {reason}", style: widgets.warning) }
      ui.key_help()
    })
  })
}

fn show_screen(edit app: App) {
  match app.tab {
    :sources => app.sources.show(edit app.work)
    :footnotes => app.footnotes.show(edit app.work)
    :house_style => app.house_style.show(edit app.work)
    :output => output.show(edit app.export, app.work.written)
  }

  // A form refers to the memo by position, so no other screen may change it while one is open.
  if not app.has_open_form() {
    for tab in Tab.all {
      if ui.is_pressed(:char(tab.key)) { (app.tab, app.export) = (tab, :idle) }
    }

    if ui.is_pressed(:char('q'), help: "quit") { ui.quit() }
  }
}

fn show_tabs(app: App) {
  ui.row(gap: 1, () => {
    for tab in Tab.all {
      ui.label(
        " {tab.key} {tab.label} ",
        style: if tab == app.tab { widgets.current_tab } else { widgets.plain },
      )
    }

    ui.spacer()
    sources = app.work.memo.sources.size.with_noun("source", "sources")
    notes = app.work.memo.footnotes.size.with_noun("note", "notes")
    ui.label("{sources}, {notes} ", style: widgets.muted)
  })
}
