// The form for one source, with its citations taking shape below.
import extra/term_ui as ui
import /src/citation
import /src/distinguish
import /src/memo { Memo }
import /src/source { Field, Source, is_required }
import /src/style { Form }
import /src/typeset { Line }
import /src/workspace { Workspace }
import ./widgets { Outcome, border_rows, out_of_sight, smallest_panel }

pub type SourceForm {
  // The position of the source that's being edited, or none for a new one.
  replacing: Size?,
  // The inputs' texts, in the order of the type's fields.
  typed: List<Text>,
  draft: Source,
  // A line for each Form. It's kept because it takes a look at every other source.
  preview: List<Line>,
  // Where the cursor starts, if not at the top.
  starts_in: Field? = none,
  error: Text = "",
  is_changed: Bool = false,
  is_leaving: Bool = false,
}

pub fn SourceForm.new(memo: Memo, take draft: Source, replacing: Size? = none) -> SourceForm {
  typed = draft.kind.fields().map(field => "{draft.get(field)}")
  SourceForm { replacing, typed, preview: preview_of(memo, draft, replacing), draft }
}

// A copy of a bill is a new version, which has its own text and may be from another year.
pub fn SourceForm.copy_of(memo: Memo, take draft: Source) -> SourceForm {
  if draft.kind is not :bill { return SourceForm(memo, draft) }
  for field in [Field.version, :year, :url] { draft.set(field, "") }
  SourceForm { ..SourceForm(memo, draft), starts_in: :version }
}

fn enter(edit memo: Memo, draft: Source, replacing: Size?) {
  if replacing is some(index) { memo.replace_source(index, draft) } else { memo.add_source(draft) }
}

fn preview_of(memo: Memo, draft: Source, replacing: Size?) -> List<Line> {
  var trial = copy memo
  enter(edit trial, draft, replacing) catch _ {
    unfinished = with_gaps_marked(draft)
    return Form.all.map(form => citation.write(memo.style, unfinished, form, ""))
  }

  all = distinguish.write_all(trial)
  Form.all.map(form => all[replacing else memo.sources.size].whole(form))
}

fn with_gaps_marked(take draft: Source) -> Source {
  for field in draft.kind.fields() {
    if is_required(draft.kind, field) and not draft.has(field) {
      draft.set(field, "‹{field.label}›")
    }
  }

  draft
}

pub fn SourceForm.show(edit self, edit work: Workspace) -> Outcome<Size> {
  var wants_to_save = false
  verb = if @replacing is none { "New" } else { "Edit" }
  ui.with_size((_, rows) => {
    room = rows - border_rows - Int(not @error.is_empty())
    shown = min(max(room, 1), @typed.size)
    ui.panel(
      "{verb} {@draft.kind.name} (* required)",
      height: :fixed(shown + border_rows),
      padding: (1, 0),
      () => { wants_to_save = @show_inputs(shown) },
    )
    @follow_inputs(work.memo)

    if not @error.is_empty() { ui.label(@error, style: widgets.warning) }
    if room - shown < smallest_panel { return }
    ui.panel("Preview", height: :fill, padding: (1, 0), () => {
      for index, form in Form.all { widgets.captioned(form.label, 12, @preview[index]) }
    })
  })

  if ui.is_pressed(:char('s'), mods: :ctrl, help: "save") or wants_to_save {
    return @save(edit work)
  }

  if ui.is_pressed(:escape, help: "cancel") { @is_leaving = true }
  if @is_leaving { @leave() } else { :editing }
}

fn SourceForm.leave(edit self) -> Outcome<Size> {
  if not @is_changed { return :canceled }
  @is_leaving =
    widgets.confirm("Leave this form?", "What you typed will be lost.") else return :editing
  if @is_leaving { :canceled } else { :editing }
}

// Shows `rows` of the fields, including the one that has the cursor. Returns true when Enter is
// pressed in the last field.
fn SourceForm.show_inputs(edit self, rows: Int) -> Bool {
  fields = @draft.kind.fields()
  if @starts_in is some(field) { ui.autofocus(field.name) }
  cursor = fields.find_where(field => ui.has_focus(field.name))
  first_shown = if cursor is some(index) { max(index + 1 - rows, 0) } else { 0 }

  var is_entered = false
  for index, field in fields {
    is_shown = first_shown <= index < first_shown + rows
    ui.row(height: if is_shown { :auto } else { out_of_sight }, gap: 1, () => {
      mark = if is_required(@draft.kind, field) { " *" } else { "" }
      style = if ui.has_focus(field.name) { ui.theme().focus } else { widgets.plain }
      ui.label("{field.label}{mark}", style: style, width: :fixed(14))
      if ui.text_input(field.name, edit @typed[index], placeholder: field.hint) {
        is_entered = true
      }
    })
  }

  focused = cursor else return false
  is_last = focused == fields.size - 1
  if (ui.is_pressed(:down, help: "next") or is_entered) and not is_last {
    ui.focus(fields[focused + 1].name)
  }

  if ui.is_pressed(:up, help: "previous") and focused > 0 { ui.focus(fields[focused - 1].name) }
  is_entered and is_last
}

fn SourceForm.follow_inputs(edit self, memo: Memo) {
  var entered = Source(@draft.kind, [])
  for index, field in @draft.kind.fields() { entered.set(field, @typed[index]) }
  if entered == @draft { return }

  @preview = preview_of(memo, entered, @replacing)
  @draft = entered
  @is_changed = true
  @error.clear()
}

fn SourceForm.save(edit self, edit work: Workspace) -> Outcome<Size> {
  position = @replacing else work.memo.sources.size
  work.change((edit memo) => enter(edit memo, @draft, @replacing)) catch refusal {
    @error = refusal.message()
    if refusal is :incomplete(problem) { ui.focus(problem.field().name) }
    return :editing
  }

  :saved(position)
}
