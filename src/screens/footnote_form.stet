// The form for one footnote: which source it cites, and which pages.
import text_search
import extra/term_ui as ui
import /src/distinguish { Use }
import /src/document { Note }
import /src/memo { Footnote, Memo }
import /src/source { tidy }
import /src/workspace { Workspace }
import ./widgets { Outcome }

pub type FootnoteForm {
  position: Size,
  is_new: Bool,
  query: Text = "",
  // The sources that the query finds, and the row that's selected among them.
  matches: List<Size>,
  selected: Size,
  pages: Text,
  // The note is kept with the footnote that it's for, since it takes the whole memo to write it.
  preview: (Footnote, Note)? = none,
}

pub fn FootnoteForm.new(
  work: Workspace,
  position: Size,
  is_new: Bool,
  start: Footnote,
) -> FootnoteForm {
  FootnoteForm {
    position,
    is_new,
    matches: search(work, ""),
    selected: start.source,
    pages: start.pages,
  }
}

// Finds the sources that have every word of the query, in any of their fields.
fn search(work: Workspace, query: Str) -> List<Size> {
  wanted = text_search.fold(query)
  var found = List<Size>()
  for index, source in work.memo.sources {
    details = source.kind.fields().map(field => source.get(field)).join(" ")
    text = text_search.fold("{source.kind.name} {details}")
    if wanted.words().all(word => text.contains(word)) { found.push(index) }
  }

  found
}

fn FootnoteForm.draft(self) -> Footnote? {
  Footnote { source: try @matches.get(@selected), pages: tidy(@pages) }
}

fn FootnoteForm.enter(self, edit memo: Memo, footnote: Footnote) {
  if @is_new {
    memo.insert_footnote(@position, footnote)
  } else {
    memo.replace_footnote(@position, footnote)
  }
}

pub fn FootnoteForm.show(edit self, edit work: Workspace) -> Outcome {
  @show_sources(work)

  var wants_to_save = false
  ui.panel("Pages cited", padding: (1, 0), () => {
    wants_to_save = ui.text_input(
      "pages",
      edit @pages,
      placeholder: "14–16 or § 2, or blank for the whole source",
    )
  })

  @show_preview(work.memo)

  if (ui.is_pressed(:char('s'), mods: :ctrl, help: "save") or wants_to_save)
      and @draft() is some(footnote) {
    work.change((edit memo) => @enter(edit memo, footnote))
    return :saved(@position)
  }

  if ui.is_pressed(:escape, help: "cancel") { :canceled } else { :editing }
}

fn FootnoteForm.show_sources(edit self, work: Workspace) {
  ui.panel("Source for footnote {@position + 1}", height: :fill, padding: (1, 0), () => {
    advice = "Type to search, choose with ↑ and ↓, then press Enter"
    if ui.text_input("query", edit @query, placeholder: advice) and not @matches.is_empty() {
      ui.focus("pages")
    }

    if ui.has_changed("query", @query) { (@matches, @selected) = (search(work, @query), 0) }

    ui.separator()
    @selected = ui.list("matches", @matches.size, @selected, takes_focus: false, row => {
      index = @matches[row]
      widgets.captioned(
        work.memo.sources[index].kind.label,
        7,
        work.written.citations[index].lines[Use { form: :short }],
      )
    })
  })
}

fn FootnoteForm.show_preview(edit self, memo: Memo) {
  draft = @draft()
  if draft != @preview.map(((shown, _)) => shown) {
    @preview = draft.map(footnote => {
      var trial = copy memo
      @enter(edit trial, footnote)
      (footnote, document.write(trial).notes[@position])
    })
  }

  ui.panel("Preview", height: :fixed(6), padding: (1, 0), () => {
    (_, note) = @preview else return ui.label("No source matches.", style: widgets.warning)
    widgets.captioned(note.mention.name, 8, note.line)
  })
}
