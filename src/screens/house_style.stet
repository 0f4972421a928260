// The house style's patterns and wordings, and an editor that shows what one does as it's typed.
import extra/term_ui as ui
import /src/citation
import /src/samples
import /src/style { Slot, Style, slots, standard_text }
import /src/workspace { Workspace }
import ./widgets

// `editing` holds the pattern as it has been typed, which may not be valid yet.
type Mode = browsing | resetting | editing(Text)

pub type Screen { selected: Size = 0, mode: Mode = :browsing }

pub fn Screen.new() -> Screen { Screen {} }

pub fn Screen.is_editing(self) -> Bool { @mode is :editing(_) }

pub fn Screen.show(edit self, edit work: Workspace) {
  if not @is_editing() { @show_list(work.memo.style) }
  match edit @mode {
    :browsing => {}
    :resetting => @confirm_reset(edit work)
    :editing(typed) => if show_editor(edit typed, slots[@selected], edit work) { @mode = :browsing }
  }
}

fn Screen.show_list(edit self, house: Style) {
  ui.panel("House style: patterns, then signals", height: :fill, padding: (1, 0), () => {
    @selected = ui.list("slots", slots.size, @selected, row => ui.row(gap: 1, () => {
      ui.label(slots[row].label(), style: widgets.muted, width: :fixed(21))
      ui.label(house.text_of(slots[row]), width: :fill)
    }))
  })

  slot = slots[@selected]
  ui.panel("Preview", height: :fixed(7), padding: (1, 0), () => show_samples(house, slot))
  if ui.is_pressed(:enter, help: "edit") { @mode = :editing(house.text_of(slot)) }
  if house.text_of(slot) != standard_text(slot) and ui.is_pressed(:char('r'), help: "reset") {
    @mode = :resetting
  }
}

fn show_samples(house: Style, slot: Slot) {
  match slot {
    :named(kind, form) => {
      pages = if kind is :bill { "§ 2" } else { "114" }
      widgets.captioned(
        "All fields",
        13,
        citation.write(house, samples.complete(kind), form, pages),
      )
      widgets.captioned("Required only", 13, citation.write(house, samples.minimal(kind), form, ""))
    }
    :repeated if citation.can_repeat(house) => {
      widgets.captioned("Same pages", 13, citation.write_repeated(house, ""))
      widgets.captioned("Other pages", 13, citation.write_repeated(house, "114"))
    }
    :repeated => ui.text(without_ibid)
    :signal(signal) => {
      widgets.captioned(
        "Opens a note",
        13,
        citation.write_signal(house, signal, opens_footnote: true),
      )
      widgets.captioned(
        "Elsewhere",
        13,
        citation.write_signal(house, signal, opens_footnote: false),
      )
    }
  }
}

const without_ibid = "Without pages this pattern is empty, so the short citation is used instead. "
  + `To keep a word when there are no pages, set it apart, as in <Id.> at {pages}.`

const syntax_help = `Use *italics*, "quotes" and (parentheses). Words beside a field are omitted `
  + "with it, and <angle brackets> group without printing."

// Returns true when the editor is to close.
fn show_editor(edit typed: Text, slot: Slot, edit work: Workspace) -> Bool {
  var is_entered = false
  ui.panel(slot.label(), padding: (1, 0), () => {
    is_entered = ui.text_input("pattern", edit typed, max_rows: 4)
  })

  var trial = copy work.memo.style, mistake: Text? = none
  trial.set(slot, typed) catch bad { mistake = bad.message }
  ui.panel("Preview", height: :fill, padding: (1, 0), () => {
    if mistake is some(message) {
      ui.text(message, style: widgets.warning)
    } else {
      show_samples(trial, slot)
    }
  })

  show_help(slot)
  if mistake is none and (ui.is_pressed(:char('s'), mods: :ctrl, help: "save") or is_entered) {
    work.change((edit memo) => memo.style = trial)
    return true
  }

  ui.is_pressed(:escape, help: "cancel")
}

fn show_help(slot: Slot) {
  if slot is :signal(_) {
    return ui.panel("Wording", padding: (1, 0), () => {
      ui.text("Use *italics*. All else prints as it's typed.", style: widgets.muted)
    })
  }

  ui.panel("Fields", padding: (1, 0), () => {
    ui.text(slot.placeholders().map(placeholder => placeholder.as_typed()).join(" "))
    ui.text(syntax_help, style: widgets.muted)
  })
}

fn Screen.confirm_reset(edit self, edit work: Workspace) {
  slot = slots[@selected]
  noun = if slot is :signal(_) { "wording" } else { "pattern" }
  is_confirmed = widgets.confirm("Go back to the standard {noun}?", standard_text(slot)) else return
  @mode = :browsing
  if is_confirmed { work.change((edit memo) => memo.style.reset(slot)) }
}
