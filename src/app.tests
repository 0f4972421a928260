// Edits a memo through its screens, and compares it after each step with a plain model.
import ./helpers { memo_of, sample_with }
import ./screens/driver { Driver, clear_line, down, escape, home, next_signal, save, to_remark }

// A row of a list, counted round and round, so that any Row will do for any list.
type Row = Int where 0 <= it < 6
type Pages = Int where 0 <= it < 3

type Step =
  | add_version(of: Row)
  | rename_version(Row)
  | delete_version(Row)
  | add_note(bill: Row, Pages)
  | insert_note(at: Row, bill: Row, Pages)
  | change_bill(at: Row, bill: Row)
  | change_pages(at: Row, Pages)
  | abandon_edit(at: Row)
  | move_note(from: Row, to: Row)
  | move_up(Row)
  | move_down(Row)
  | delete_note(Row)
  | add_cite(at: Row, bill: Row, Pages)
  | change_signal(at: Row, presses: Row)
  | change_remark(at: Row, choice: Row)
  | move_earlier(Row)
  | move_later(Row)
  | remove_cite(Row)

type Steps = List<Step> where it.size <= 12

const sections = ["", "§ 7", "§ 9"]
const signals = ["", "see", "see also", "see, e.g.,", "cf.", "but see"]

// What's typed, and the remark that it makes.
const remarks = [
  ("", ""),
  ("( )", ""),
  ("same", "same"),
  ("(noting  gaps);", "noting gaps"),
  ("((a))", "(a)"),
  ("in the U.S.", "in the U.S."),
]

// Every source is a version of one bill. A citation holds the version's name, and not its position.
data ModelCite { version: Text, pages: Text, signal: Text = "", remark: Text = "" }
data Model { versions: List<Text>, notes: List<List<ModelCite>>, last_version: Int }

fn Model.new_version(edit self) -> Text {
  @last_version += 1
  "draft{@last_version}x"
}

fn Model.new_cite(self, bill: Row, pages: Pages) -> ModelCite {
  ModelCite { version: @versions[bill % @versions.size], pages: sections[pages] }
}

fn go_to(tab: Tab, row: Int) -> Text { "{tab.key}{home}{down.repeat(row)}" }

// Takes the step in the model, and returns the keys that take it in the program.
fn Model.apply(edit self, step: Step) -> Text {
  bills = @versions.size
  to_version_field = "\t".repeat(5)
  match step {
    :add_version(row) => {
      @versions.push(@new_version())
      "{go_to(:sources, row % bills)}c{@versions[bills]}\t2023{save}"
    }
    :rename_version(row) => {
      (before, after) = (copy @versions[row % bills], @new_version())
      @versions[row % bills] = after
      for edit note in @notes {
        for edit cite in note {
          if cite.version == before { cite.version = after }
        }
      }

      "{go_to(:sources, row % bills)}\r{to_version_field}{clear_line}{after}{save}"
    }
    :delete_version(row) if bills > 1 => {
      is_cited = @notes.any(note => note.any(cite => cite.version == @versions[row % bills]))
      if not is_cited { @versions.remove(row % bills) }
      "{go_to(:sources, row % bills)}dy{if is_cited { "\r" } else { "" }}"
    }
    :add_note(bill, pages) => {
      @notes.push([@new_cite(bill, pages)])
      "2a{@versions[bill % bills]}\r{sections[pages]}\r"
    }
    :insert_note(row, _, _)
          | :change_bill(row, _)
          | :change_pages(row, _)
          | :abandon_edit(row)
          | :move_note(row, _)
          | :move_up(row)
          | :move_down(row)
          | :delete_note(row)
          | :add_cite(row, _, _)
          | :change_signal(row, _)
          | :change_remark(row, _)
          | :move_earlier(row)
          | :move_later(row)
          | :remove_cite(row) if not @notes.is_empty() => {
      selected = row % @notes.sum(note => note.size)
      var at = 0, nth = selected
      while nth >= @notes[at].size { (at, nth) = (at + 1, nth - @notes[at].size) }
      go_to(:footnotes, selected) + @apply_at(at, nth, step)
    }
    else => ""
  }
}

// The same, for a step that starts with this citation of this note selected.
fn Model.apply_at(edit self, at: Int, nth: Int, step: Step) -> Text {
  notes = @notes.size
  match step {
    :insert_note(_, bill, pages) => {
      @notes.insert(at, [@new_cite(bill, pages)])
      "i{@notes[at][0].version}\r{sections[pages]}\r"
    }
    :change_bill(_, bill) => {
      @notes[at][nth].version = @versions[bill % @versions.size]
      "\r{@notes[at][nth].version}{save}"
    }
    :change_pages(_, pages) => {
      @notes[at][nth].pages = sections[pages]
      "\r\r{clear_line}{sections[pages]}\r"
    }
    :abandon_edit(_) => "\rdraft\r99{next_signal}{to_remark}x{escape}"
    :move_note(_, to) => {
      moved = @notes.remove(at)
      @notes.insert(to % notes, moved)
      "m{to % notes + 1}\r"
    }
    :move_up(_) => {
      if at > 0 { @notes.swap(at, at - 1) }
      "K"
    }
    :move_down(_) => {
      if at + 1 < notes { @notes.swap(at, at + 1) }
      "J"
    }
    :delete_note(_) => {
      @notes.remove(at)
      "dy"
    }
    :add_cite(_, bill, pages) => {
      cite = @new_cite(bill, pages)
      @notes[at].push(cite)
      "c{cite.version}\r{cite.pages}\r"
    }
    :change_signal(_, presses) => {
      current = signals.find(@notes[at][nth].signal) else panic("it's one of the signals")
      @notes[at][nth].signal = signals[(current + presses) % signals.size]
      "\r{next_signal.repeat(presses)}{save}"
    }
    :change_remark(_, choice) => {
      @notes[at][nth].remark = remarks[choice].1
      "\r{to_remark}{clear_line}{remarks[choice].0}\r"
    }
    :move_earlier(_) => {
      if nth > 0 { @notes[at].swap(nth, nth - 1) }
      "["
    }
    :move_later(_) => {
      if nth + 1 < @notes[at].size { @notes[at].swap(nth, nth + 1) }
      "]"
    }
    :remove_cite(_) => {
      @notes[at].remove(nth)
      if @notes[at].is_empty() { @notes.remove(at) }
      "xy"
    }
    else => panic("this step doesn't start from a citation")
  }
}

fn Model.note_text(self, at: Int) -> Text {
  joined = List
    .filled_by(@notes[at].size, nth => {
      cite = @notes[at][nth]
      remark = if cite.remark == "" { "" } else { "({cite.remark})" }
      "{"{cite.signal} {@cite_text(at, nth)} {remark}".trim()}"
    })
    .join("; ")
  "{joined[..1].upper_ascii()}{joined[1..].trim_suffix(".")}."
}

fn Model.cite_text(self, at: Int, nth: Int) -> Text {
  cite = @notes[at][nth]
  pages = if cite.pages == "" { "" } else { ", {cite.pages}" }
  before = @notes[..at].flat_map(note => copy note) + @notes[at][..nth]
  if not before.any(earlier => earlier.version == cite.version) {
    return "H.R. 1234, 118th Cong. ({cite.version}, 2023){pages}"
  }

  if nth == 0 and @notes[at - 1] is [previous] and previous.version == cite.version {
    if previous.pages == cite.pages { return "ibid." }
    if cite.pages != "" { return "ibid.{pages}" }
  }

  if @versions.size == 1 { "H.R. 1234{pages}" } else { "H.R. 1234 ({cite.version}){pages}" }
}

fn check_steps(steps: [Step]) {
  var model = Model { versions: [], notes: [], last_version: 0 }
  for _ in 0..3 { model.versions.push(model.new_version()) }
  bills = model.versions.map(version => sample_with(:bill, [(:version, version)]))
  var user = Driver(memo_of(bills))

  for step in [Step.add_note(2, 1), :add_note(1, 0), :add_note(2, 2)] + steps {
    user.press(model.apply(step))
    work = user.app.work
    expect not user.app.has_open_form()
    expect work.memo.sources == model.versions.map(name => sample_with(:bill, [(:version, name)]))
    expect model.notes == work.memo.footnotes.map(footnote => footnote.cites.map(cite => ModelCite {
      version: work.memo.sources[cite.source].get(:version),
      pages: cite.pages,
      signal: cite.signal?.standard_wording else "",
      remark: cite.remark,
    }))

    expect work.written.notes.map(note => note.line.plain())
      == List.filled_by(model.notes.size, at => model.note_text(at))
  }
}

test "the screens change just what was asked for, and the notes follow" (steps: Steps) {
  check_steps(steps)
}

test "each kind of step works on a row that isn't the first" {
  check_steps([
    :add_version(1),
    :rename_version(2),
    :delete_version(2),
    :delete_version(0),
    :insert_note(1, 2, 1),
    :change_pages(1, 2),
    :change_bill(2, 1),
    :abandon_edit(3),
    :move_note(3, 1),
    :move_up(2),
    :move_down(2),
    :delete_note(1),
  ])
}

test "each kind of step works on a citation that isn't the first in its footnote" {
  check_steps([
    :add_cite(1, 0, 1),
    :add_cite(2, 1, 2),
    :change_remark(2, 4),
    :change_remark(3, 3),
    :change_signal(2, 3),
    :change_pages(2, 0),
    :change_bill(3, 2),
    :abandon_edit(2),
    :move_later(2),
    :move_later(3),
    :move_earlier(2),
    :move_earlier(1),
    :remove_cite(2),
    :delete_version(1),
    :insert_note(2, 0, 0),
    :move_up(3),
    :move_down(2),
    :move_note(3, 0),
    :delete_note(1),
  ])
}
