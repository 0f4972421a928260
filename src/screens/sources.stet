// The list of sources, from which they're added, edited and deleted.
import extra/term_ui as ui
import /src/source { Kind, Source }
import /src/style { Form }
import /src/workspace { Workspace }
import ./source_form { SourceForm }
import ./widgets

type Mode = browsing | choosing_kind | deleting | editing(SourceForm)

pub type Screen { selected: Size = 0, mode: Mode = :browsing }

pub fn Screen.new() -> Screen { Screen {} }

pub fn Screen.is_editing(self) -> Bool { @mode is :editing(_) }

pub fn Screen.show(edit self, edit work: Workspace) {
  if not @is_editing() { @show_list(work) }
  match edit @mode {
    :browsing => {}
    :choosing_kind => @choose_kind(work)
    :deleting => @confirm_deletion(edit work)
    :editing(form) => match form.show(edit work) {
      :editing => {}
      :canceled => @mode = :browsing
      :saved(position) => self = Screen { selected: position }
    }
  }
}

fn Screen.show_list(edit self, work: Workspace) {
  sources = work.memo.sources
  citations = work.written.citations
  ui.panel("Sources", height: :fill, padding: (1, 0), () => {
    if sources.is_empty() {
      return widgets.empty_state("Press a to add a bill, a hearing, a report or an article.")
    }

    digits = "{sources.size}".size
    @selected = ui.list("sources", sources.size, @selected, row => {
      caption = "{"{row + 1}".pad_start(digits)} {sources[row].kind.label}"
      widgets.captioned(caption, digits + 8, citations[row].whole(:short), wraps: false)
    })
  })

  if ui.is_pressed(:char('a'), help: "add") { @mode = :choosing_kind }
  chosen = sources.get(@selected) else return
  ui.panel("Citations", height: :percent(45), padding: (1, 0), () => {
    for form in Form.all {
      widgets.captioned(form.label, 12, citations[@selected].whole(form))
    }
  })

  if ui.is_pressed(:enter, help: "edit") {
    @mode = :editing(SourceForm(work.memo, chosen, replacing: @selected))
  }

  if ui.is_pressed(:char('c'), help: if chosen.kind is :bill { "new version" } else { "copy" }) {
    @mode = :editing(SourceForm.copy_of(work.memo, chosen))
  }

  if ui.is_pressed(:char('d'), help: "delete") { @mode = :deleting }
}

fn Screen.choose_kind(edit self, work: Workspace) {
  ui.dialog("kind", "Add which type?", width: :fixed(30), () => {
    for kind in Kind.all {
      key = Char(kind.name[0])
      ui.label("{key}  {kind.label}")
      if ui.is_pressed(:char(key)) { @mode = :editing(SourceForm(work.memo, Source(kind, []))) }
    }

    if ui.is_pressed(:escape, help: "cancel") { @mode = :browsing }
  })
}

fn Screen.confirm_deletion(edit self, edit work: Workspace) {
  if work.memo.first_footnote_citing(@selected) is some(footnote) {
    return ui.dialog("cited", "This source is still cited", gap: 1, () => {
      ui.text("Footnote {footnote + 1} cites it. Change or delete its footnotes first.")
      if ui.is_pressed(:escape, help: "close") or ui.is_pressed(:enter) { @mode = :browsing }
      ui.key_help()
    })
  }

  full = work.written.citations[@selected].whole(:full).plain()
  is_confirmed = widgets.confirm("Delete this source?", full) else return
  @mode = :browsing
  if is_confirmed {
    work.change((edit memo) => memo.remove_source(@selected)) catch _ { panic("nothing cites it") }
  }
}
