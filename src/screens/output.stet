// The finished notes and bibliography, and the keys that write them to a file.
import extra/term_ui as ui
import /src/document { Document }
import /src/export { Format }
import ./widgets

pub data Request { format: Format, may_replace: Bool = false }

// This screen has no access to files. It makes a request, which main replaces with the result.
pub type Export =
  | idle
  | requested(Request)
  | exists(Format, name: Text)
  | written(name: Text)
  | failed(reason: Text)

pub fn show(edit state: Export, written: Document) {
  ui.panel("Notes and bibliography", height: :fill, padding: (1, 0), () => {
    if written.notes.is_empty() {
      return widgets.empty_state("Press 2, and add a footnote first.")
    }

    show_document(written)
  })

  if not written.notes.is_empty() {
    if ui.is_pressed(:char('t'), help: "write text") {
      state = :requested(Request { format: :text })
    }

    if ui.is_pressed(:char('h'), help: "write HTML") {
      state = :requested(Request { format: :html })
    }
  }

  match state {
    :idle | :requested(_) => {}
    :written(name) => ui.label("Wrote {name}.", style: ui.theme().focus)
    :failed(reason) => ui.text("Not written: {reason}", style: widgets.warning)
    :exists(format, name) => {
      is_confirmed = widgets.confirm("Replace the file?", "{name} already exists.") else return
      state = if is_confirmed { :requested(Request { format, may_replace: true }) } else { :idle }
    }
  }
}

fn show_document(written: Document) {
  second_heading = written.notes.size + 1
  digits = "{written.notes.size}".size
  ui.scroll_list("document", second_heading + 1 + written.bibliography.size, row => {
    if row == 0 {
      ui.label("Notes", style: widgets.heading)
    } else if row < second_heading {
      widgets.captioned("{row}.".pad_start(digits + 1), digits + 1, written.notes[row - 1].line)
    } else if row == second_heading {
      ui.text("\nBibliography", style: widgets.heading)
    } else {
      widgets.captioned("•", 1, written.bibliography[row - second_heading - 1].line)
    }
  })

  if ui.is_pressed(:char('n'), help: "notes") { ui.scroll_to("document", 0) }
  if ui.is_pressed(:char('b'), help: "bibliography") { ui.scroll_to("document", second_heading) }
}
