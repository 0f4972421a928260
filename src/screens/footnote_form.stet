// The form for one citation in a footnote: its source, its pages, its signal and its remark.
import text_search
import extra/term_ui as ui
import extra/tui
import /src/citation
import /src/document { Note }
import /src/memo { Cite, Footnote, Memo, Position }
import /src/remark
import /src/signal { Signal }
import /src/source { tidy }
import /src/style { Style }
import /src/workspace { Workspace }
import ./widgets { Outcome, border_rows, out_of_sight, smallest_panel }

// What the form is open for.
pub type Job = edit_cite(Position) | start_footnote(at: Size) | add_cite(footnote: Size)

// Where the citation stands once it's saved. `memo` is as it was before that.
fn Job.position(self, memo: Memo) -> Position {
  match self {
    :edit_cite(position) => position
    :start_footnote(at) => Position { footnote: at }
    :add_cite(footnote) => Position { footnote, cite: memo.footnotes[footnote].cites.size }
  }
}

// A new citation starts with the source of the one before it, which is often cited again.
fn Job.starting_cite(self, memo: Memo) -> Cite {
  match self {
    :edit_cite(position) => memo.footnotes[position.footnote].cites[position.cite]
    :start_footnote(at) => Cite { source: last_source(memo.footnotes[..at]) }
    :add_cite(footnote) => Cite { source: last_source(memo.footnotes[..footnote + 1]) }
  }
}

// The source that these footnotes cite last, or the memo's first if there are none.
fn last_source(footnotes: [Footnote]) -> Size { footnotes.last()?.cites.last()?.source else 0 }

fn Job.enter(self, edit memo: Memo, cite: Cite) {
  match self {
    :edit_cite(position) => memo.replace_cite(position, cite)
    // allow(slow-guard): the loop is over one citation
    :start_footnote(at) => memo.insert_footnote(at, Footnote { cites: [cite] })
    :add_cite(footnote) => memo.add_cite(footnote, cite)
  }
}

pub type FootnoteForm {
  job: Job,
  position: Position,
  query: Text = "",
  // The sources that the query finds.
  matches: List<Size>,
  // The source that the form opened with, and the one that was last picked from the list. A search
  // changes neither.
  opened_with: Size,
  picked: Size,
  pages: Text,
  signal: Signal?,
  // A citation that has no remark has no field for one until it's asked for, so Tab doesn't go
  // there.
  remark: Text?,
  // The note is kept with the citation that it's for, since it takes the whole memo to write it.
  preview: (Cite, Note)? = none,
}

pub fn FootnoteForm.new(work: Workspace, job: Job) -> FootnoteForm {
  start = job.starting_cite(work.memo)
  FootnoteForm {
    job,
    position: job.position(work.memo),
    matches: search(work, ""),
    opened_with: start.source,
    picked: start.source,
    pages: start.pages,
    signal: start.signal,
    remark: if start.remark.is_empty() { none } else { remark.as_typed(start.remark) },
  }
}

// Finds the sources that have every word of the query, in any of their fields.
fn search(work: Workspace, query: Str) -> List<Size> {
  wanted = text_search.fold(query)
  var found = List<Size>()
  for index, source in work.memo.sources {
    details = source.kind.fields().map(field => source.get(field)).join(" ")
    text = text_search.fold("{source.kind.name} {details}")
    if wanted.words().all(word => text.contains(word)) { found.push(index) }
  }

  found
}

fn FootnoteForm.selected_row(self) -> Size {
  @matches.find(@picked) else @matches.find(@opened_with) else 0
}

fn FootnoteForm.draft(self) -> Cite? {
  // The source is the one that was picked, unless the search rules it out.
  claim if @matches.has(@picked) { result is some(cite) and cite.source == @picked }

  Cite {
    source: try @matches.get(@selected_row()),
    pages: tidy(@pages),
    signal: @signal,
    remark: remark.parse(@remark else ""),
  }
}

// A rule and a list of three rows.
const rows_below_query = 1 + 3

pub fn FootnoteForm.show(edit self, edit work: Workspace) -> Outcome<Position> {
  if ui.is_pressed(:char('r'), mods: :ctrl, help: "remark") {
    if @remark is none { @remark = "" }
    ui.focus("remark")
  }

  var wants_to_save = false
  ui.with_size((columns, rows) => {
    // Unless all the inputs fit, only the one that has the cursor is shown.
    input_rows = smallest_panel * if @remark is none { 2 } else { 3 }
    all_fit = rows >= input_rows
    (is_in_pages, is_in_remark) = (ui.has_focus("pages"), ui.has_focus("remark"))
    is_in_query = not (is_in_pages or is_in_remark)
    @show_sources(work, if all_fit or is_in_query { :fill } else { out_of_sight })
    ui.row(height: if all_fit or is_in_pages { :auto } else { out_of_sight }, () => {
      wants_to_save = @show_pages()
      @show_signal(work.memo.style)
    })

    if @show_remark(if all_fit or is_in_remark { :auto } else { out_of_sight }) {
      wants_to_save = true
    }

    if rows >= input_rows + smallest_panel {
      max_rows = max(rows - input_rows - rows_below_query, smallest_panel)
      @show_preview(work.memo, columns, max_rows)
    }
  })

  if (ui.is_pressed(:char('s'), mods: :ctrl, help: "save") or wants_to_save)
      and @draft() is some(cite) {
    work.change((edit memo) => @job.enter(edit memo, cite))
    return :saved(@position)
  }

  if ui.is_pressed(:escape, help: "cancel") { :canceled } else { :editing }
}

fn FootnoteForm.show_sources(edit self, work: Workspace, height: ui.Length) {
  ui.panel("Source for footnote {@position.footnote + 1}", height: height, padding: (1, 0), () => {
    advice = "Type to search, choose with ↑ and ↓, then press Enter or Tab"
    if ui.text_input("query", edit @query, placeholder: advice) and not @matches.is_empty() {
      ui.focus("pages")
    }

    if ui.has_changed("query", @query) { @matches = search(work, @query) }

    ui.separator()
    current = @selected_row()
    chosen = ui.list("matches", @matches.size, current, takes_focus: false, row => {
      index = @matches[row]
      widgets.captioned(
        work.memo.sources[index].kind.label,
        7,
        work.written.citations[index].whole(:short),
      )
    })

    if chosen != current { @picked = @matches[chosen] }
  })
}

// Returns true when Enter is pressed.
fn FootnoteForm.show_pages(edit self) -> Bool {
  var is_entered = false
  way = if @remark is none { "back" } else { "on" }
  ui.panel(
    "Pages cited (Enter saves, Tab goes {way})",
    width: :weighted(3),
    padding: (1, 0),
    () => {
      is_entered = ui.text_input(
        "pages",
        edit @pages,
        placeholder: "14–16 or § 2, or blank for the whole source",
      )
    },
  )

  is_entered
}

// Returns true when Enter is pressed.
fn FootnoteForm.show_remark(edit self, height: ui.Length) -> Bool {
  edit typed = @remark else return false
  var is_entered = false
  ui.panel("Remark (Enter saves, Tab goes back)", height: height, padding: (1, 0), () => {
    is_entered =
      ui.text_input("remark", edit typed, placeholder: "why it's cited, or blank for no remark")
  })

  is_entered
}

// The signal has a key of its own and never takes the cursor, so Enter and Tab pass it by.
fn FootnoteForm.show_signal(edit self, house: Style) {
  if ui.is_pressed(:char('t'), mods: :ctrl, help: "next signal") {
    @signal = Signal.all.get(if @signal is some(current) { Int(current) + 1 } else { 0 })
  }

  ui.panel("Signal", width: :fill, padding: (1, 0), () => {
    chosen = @signal else return ui.label("none", style: widgets.muted)
    ui.styled_text(
      widgets.runs(citation.write_signal(house, chosen, opens_footnote: false)),
      wraps: false,
    )
  })
}

const caption_columns = 8

// A border and a blank on each side, and the caption with its gap.
const columns_beside_preview = 2 * 2 + caption_columns + 1

fn FootnoteForm.show_preview(edit self, memo: Memo, columns: Size, max_rows: Size) {
  draft = @draft()
  if draft != @preview.map(((shown, _)) => shown) {
    @preview = draft.map(cite => {
      var trial = copy memo
      @job.enter(edit trial, cite)
      (cite, document.write(trial).notes[@position.footnote])
    })
  }

  var title = "Preview", is_excerpt = false
  if @preview is some((_, note)) and note.parts.size > 1 {
    wrapped = tui.wrap(widgets.runs(note.line), max(columns - columns_beside_preview, 1))
    is_excerpt = wrapped.size + border_rows > max_rows
    if is_excerpt {
      title += " of citation {@position.cite + 1} of {note.parts.size}"
    }
  }

  ui.panel(title, height: :at_most(max_rows), padding: (1, 0), () => ui.row(() => {
    // This props the panel open, so that the form doesn't jump as most notes are typed.
    ui.column(width: :fixed(0), height: :fixed(4), () => {})
    (_, note) = @preview else return ui.label("No source matches.", style: widgets.warning)
    line = if is_excerpt { note.excerpt(@position.cite) } else { note.line }
    widgets.captioned(note.parts[@position.cite].mention.name, caption_columns, line)
  }))
}
