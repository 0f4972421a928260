// The parts that several screens share.
import extra/term_ui as ui
import extra/tui { Run, Style }
import /src/typeset { Line }

pub const plain = Style {}
pub const heading = Style { bold: true }
pub const muted = Style { dim: true }
pub const warning = Style { color: :red, bold: true }
pub const current_tab = Style { color: :cyan, bold: true, reverse: true }

pub const border_rows = 2

// One row and its border.
pub const smallest_panel = border_rows + 1

// An input that there's no room for is drawn with this height, so that it can still take the focus.
pub const out_of_sight = ui.Length.fixed(0)

// Where a form stands after a key. `saved` has the position of what was saved.
pub type Outcome<T> = editing | canceled | saved(T)

pub fn runs(line: Line) -> List<Run> {
  line.spans.map(span => Run { text: span.text, style: Style { italic: span.is_italic } })
}

// A citation, with a caption in the margin to its left.
pub fn captioned(caption: Str, margin: Size, line: Line, wraps: Bool = true) {
  ui.row(gap: 1, () => {
    ui.label(caption, style: muted, width: :fixed(margin))
    ui.styled_text(runs(line), wraps: wraps, width: :fill)
  })
}

// Fills a panel that has nothing to list yet.
pub fn empty_state(advice: Str) {
  ui.spacer()
  ui.text(advice, style: muted, align: :center)
  ui.spacer()
}

// On a terminal of 24 rows, a longer detail would hide the keys that answer its question.
const max_detail_rows = 18

// Returns the answer once it's given.
pub fn confirm(question: Str, detail: Str) -> Bool? {
  var answer: Bool? = none
  ui.dialog("confirm", question, width: :fixed(60), gap: 1, () => {
    ui.column(height: :at_most(max_detail_rows), () => ui.text(detail))
    if ui.is_pressed(:char('y'), help: "yes") { answer = true }
    if ui.is_pressed(:char('n'), help: "no") or ui.is_pressed(:escape, help: "cancel") {
      answer = false
    }

    ui.key_help()
  })

  answer
}
