// The footnotes in order, each shown as the note that it becomes, with a row for each citation.
import extra/term_ui as ui
import /src/memo { Position }
import /src/workspace { Workspace }
import ./footnote_form { FootnoteForm, Job }
import ./widgets { Outcome }

// `moving` holds the new number, as far as it has been typed.
type Mode = browsing | deleting | removing_cite | moving(Text) | editing(FootnoteForm)

pub type Screen { selected: Position = Position { footnote: 0 }, mode: Mode = :browsing }

pub fn Screen.new() -> Screen { Screen {} }

pub fn Screen.is_editing(self) -> Bool { @mode is :editing(_) }

pub fn Screen.show(edit self, edit work: Workspace) {
  if not @is_editing() {
    @show_list(work)
    @handle_keys(edit work)
  }

  match edit @mode {
    :browsing => {}
    :deleting => @confirm_deletion(edit work)
    :removing_cite => @confirm_removal(edit work)
    :moving(typed) => match ask_for_position(edit typed, work.memo.footnotes.size) {
      :editing => {}
      :canceled => @mode = :browsing
      :saved(footnote) => @move_to(edit work, footnote)
    }
    :editing(form) => match form.show(edit work) {
      :editing => {}
      :canceled => @mode = :browsing
      :saved(position) => self = Screen { selected: position }
    }
  }
}

fn Screen.show_list(edit self, work: Workspace) {
  notes = work.written.notes
  ui.panel("Footnotes (↑ ↓ PgUp PgDn Home End)", height: :fill, padding: (1, 0), () => {
    if work.memo.sources.is_empty() {
      return widgets.empty_state("Press 1, and add a source first.")
    }

    if notes.is_empty() {
      return widgets.empty_state("Press a to add the first footnote.")
    }

    digits = "{notes.size}".size
    rows = work.memo.positions()
    current = rows.find(@selected) else panic("the selected citation is in the memo")
    chosen = ui.list("footnotes", rows.size, current, row => {
      Position { footnote, cite } = rows[row]
      number = if cite == 0 { "{footnote + 1}" } else { "" }
      widgets.captioned(
        "{number.pad_start(digits)} {notes[footnote].parts[cite].mention.name}",
        digits + 9,
        notes[footnote].excerpt(cite),
      )
    })

    @selected = rows[chosen]
  })
}

fn Screen.handle_keys(edit self, edit work: Workspace) {
  if work.memo.sources.is_empty() { return }
  (at, count) = (@selected.footnote, work.memo.footnotes.size)
  if ui.is_pressed(:char('a'), help: "add") { @open_form(work, :start_footnote(count)) }

  if count == 0 { return }
  if ui.is_pressed(:char('i'), help: "insert") { @open_form(work, :start_footnote(at)) }
  if ui.is_pressed(:enter, help: "edit") { @open_form(work, :edit_cite(@selected)) }
  if ui.is_pressed(:char('K'), help: "up") and at > 0 { @move_to(edit work, at - 1) }
  if ui.is_pressed(:char('J'), help: "down") and at + 1 < count { @move_to(edit work, at + 1) }
  if ui.is_pressed(:char('m'), help: "move") { @mode = :moving("") }
  if ui.is_pressed(:char('d'), help: "delete footnote") { @mode = :deleting }
  @handle_cite_keys(edit work)
}

fn Screen.handle_cite_keys(edit self, edit work: Workspace) {
  (nth, count) = (@selected.cite, work.memo.footnotes[@selected.footnote].cites.size)
  if ui.is_pressed(:char('c'), help: "add citation") {
    @open_form(work, :add_cite(@selected.footnote))
  }

  if ui.is_pressed(:char('x'), help: "remove citation") {
    @mode = if count == 1 { :deleting } else { :removing_cite }
  }

  if ui.is_pressed(:char('['), help: "earlier") and nth > 0 { @move_cite_to(edit work, nth - 1) }
  if ui.is_pressed(:char(']'), help: "later") and nth + 1 < count {
    @move_cite_to(edit work, nth + 1)
  }
}

fn Screen.open_form(edit self, work: Workspace, job: Job) {
  @mode = :editing(FootnoteForm(work, job))
}

fn Screen.move_to(edit self, edit work: Workspace, footnote: Size) {
  work.change((edit memo) => memo.move_footnote(@selected.footnote, footnote))
  self = Screen { selected: Position { ..@selected, footnote } }
}

fn Screen.move_cite_to(edit self, edit work: Workspace, nth: Size) {
  work.change((edit memo) => memo.move_cite(@selected, nth))
  @selected.cite = nth
}

fn ask_for_position(edit typed: Text, count: Size) -> Outcome<Size> {
  var outcome: Outcome<Size> = :editing
  ui.dialog("move", "Move this footnote", () => {
    ui.label("Its new number, from 1 to {count}, then Enter:")
    is_entered = ui.text_input("number", edit typed)
    if typed.trim().to_int() is some(number) and 1 <= number <= count {
      if is_entered { outcome = :saved(number - 1) }
    } else if not typed.is_blank() {
      ui.label("There's no such footnote.", style: widgets.warning)
    }

    if ui.is_pressed(:escape, help: "cancel") { outcome = :canceled }
  })

  outcome
}

fn Screen.confirm_deletion(edit self, edit work: Workspace) {
  at = @selected.footnote
  note = work.written.notes[at].line.plain()
  is_confirmed = widgets.confirm("Delete footnote {at + 1}?", note) else return
  @mode = :browsing
  if is_confirmed {
    work.change((edit memo) => memo.remove_footnote(at))
    @selected = Position { footnote: successor(at, work.memo.footnotes.size) }
  }
}

fn Screen.confirm_removal(edit self, edit work: Workspace) {
  Position { footnote, cite } = @selected
  text = work.written.notes[footnote].parts[cite].with_signal().plain()
  is_confirmed =
    widgets.confirm("Remove this citation from footnote {footnote + 1}?", text) else return
  @mode = :browsing
  if is_confirmed {
    work.change((edit memo) => memo.remove_cite(@selected))
    @selected.cite = successor(cite, work.memo.footnotes[footnote].cites.size)
  }
}

// Of the items that are left, the one that takes a removed one's place, or else the last.
fn successor(removed: Size, left: Size) -> Size {
  if removed == left and left > 0 { left - 1 } else { removed }
}
