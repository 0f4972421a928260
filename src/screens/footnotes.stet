// The footnotes in order, each shown as the note that it becomes.
import extra/term_ui as ui
import /src/memo { Cite }
import /src/workspace { Workspace }
import ./footnote_form { FootnoteForm }
import ./widgets { Outcome }

// `moving` holds the new number, as far as it has been typed.
type Mode = browsing | deleting | moving(Text) | editing(FootnoteForm)

pub type Screen { selected: Size = 0, mode: Mode = :browsing }

pub fn Screen.new() -> Screen { Screen {} }

pub fn Screen.is_editing(self) -> Bool { @mode is :editing(_) }

pub fn Screen.show(edit self, edit work: Workspace) {
  if not @is_editing() {
    @show_list(work)
    @handle_keys(edit work)
  }

  match edit @mode {
    :browsing => {}
    :deleting => @confirm_deletion(edit work)
    :moving(typed) => match ask_for_position(edit typed, work.memo.footnotes.size) {
      :editing => {}
      :canceled => @mode = :browsing
      :saved(position) => @move_to(edit work, position)
    }
    :editing(form) => match form.show(edit work) {
      :editing => {}
      :canceled => @mode = :browsing
      :saved(position) => self = Screen { selected: position }
    }
  }
}

fn Screen.show_list(edit self, work: Workspace) {
  notes = work.written.notes
  ui.panel("Footnotes", height: :fill, padding: (1, 0), () => {
    if work.memo.sources.is_empty() {
      return widgets.empty_state("Press 1, and add a source first.")
    }

    if notes.is_empty() {
      return widgets.empty_state("Press a to add the first footnote.")
    }

    digits = "{notes.size}".size
    @selected = ui.list("footnotes", notes.size, @selected, row => {
      widgets.captioned(
        "{"{row + 1}".pad_start(digits)} {notes[row].parts[0].mention.name}",
        digits + 9,
        notes[row].line,
      )
    })
  })
}

fn Screen.handle_keys(edit self, edit work: Workspace) {
  if work.memo.sources.is_empty() { return }
  count = work.memo.footnotes.size
  if ui.is_pressed(:char('a'), help: "add") { @add_at(work, count) }

  chosen = work.memo.footnotes.get(@selected) else return
  if ui.is_pressed(:char('i'), help: "insert") { @add_at(work, @selected) }
  if ui.is_pressed(:enter, help: "edit") {
    @mode = :editing(FootnoteForm(work, @selected, is_new: false, chosen.cites[0]))
  }

  if ui.is_pressed(:char('K'), help: "up") and @selected > 0 { @move_to(edit work, @selected - 1) }
  if ui.is_pressed(:char('J'), help: "down") and @selected + 1 < count {
    @move_to(edit work, @selected + 1)
  }

  if ui.is_pressed(:char('m'), help: "move") { @mode = :moving("") }
  if ui.is_pressed(:char('d'), help: "delete") { @mode = :deleting }
}

// A new footnote starts with the source of the one before it, which is often cited again.
fn Screen.add_at(edit self, work: Workspace, position: Size) {
  source = if position > 0 { work.memo.footnotes[position - 1].cites[0].source } else { 0 }
  @mode = :editing(FootnoteForm(work, position, is_new: true, Cite { source }))
}

fn Screen.move_to(edit self, edit work: Workspace, position: Size) {
  work.change((edit memo) => memo.move_footnote(@selected, position))
  self = Screen { selected: position }
}

fn ask_for_position(edit typed: Text, count: Size) -> Outcome {
  var outcome = Outcome.editing
  ui.dialog("move", "Move this footnote", () => {
    ui.label("Its new number, from 1 to {count}:")
    is_entered = ui.text_input("number", edit typed)
    if typed.trim().to_int() is some(number) and 1 <= number <= count {
      if is_entered { outcome = :saved(number - 1) }
    } else if not typed.is_blank() {
      ui.label("There's no such footnote.", style: widgets.warning)
    }

    if ui.is_pressed(:escape, help: "cancel") { outcome = :canceled }
  })

  outcome
}

fn Screen.confirm_deletion(edit self, edit work: Workspace) {
  note = work.written.notes[@selected].line.plain()
  is_confirmed = widgets.confirm("Delete footnote {@selected + 1}?", note) else return
  @mode = :browsing
  if is_confirmed { work.change((edit memo) => memo.remove_footnote(@selected)) }
}
