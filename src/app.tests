// Edits a memo through its screens, and compares it after each step with a plain model.
import ./helpers { memo_of, sample_with }
import ./screens/driver { Driver, clear_line, down, escape, save }

// A row of a list, counted round and round, so that any Row will do for any list.
type Row = Int where 0 <= it < 6
type Pages = Int where 0 <= it < 3

type Step =
  | add_version(of: Row)
  | rename_version(Row)
  | delete_version(Row)
  | add_note(bill: Row, Pages)
  | insert_note(at: Row, bill: Row, Pages)
  | change_bill(at: Row, bill: Row)
  | change_pages(at: Row, Pages)
  | abandon_edit(at: Row)
  | move_note(from: Row, to: Row)
  | move_up(Row)
  | move_down(Row)
  | delete_note(Row)

type Steps = List<Step> where it.size <= 12

const sections = ["", "§ 7", "§ 9"]

// Every source is a version of one bill. A note holds the version's name, and not its position.
data ModelNote { version: Text, pages: Text }
data Model { versions: List<Text>, notes: List<ModelNote>, last_version: Int }

fn Model.new_version(edit self) -> Text {
  @last_version += 1
  "draft{@last_version}x"
}

fn go_to(tab: Tab, row: Int) -> Text { "{tab.key}\x1b[H{down.repeat(row)}" }

// Takes the step in the model, and returns the keys that take it in the program.
fn Model.apply(edit self, step: Step) -> Text {
  (bills, notes) = (@versions.size, @notes.size)
  to_version_field = "\t".repeat(5)
  match step {
    :add_version(row) => {
      @versions.push(@new_version())
      "{go_to(:sources, row % bills)}c{@versions[bills]}\t2023{save}"
    }
    :rename_version(row) => {
      (before, after) = (copy @versions[row % bills], @new_version())
      @versions[row % bills] = after
      for edit note in @notes {
        if note.version == before { note.version = after }
      }

      "{go_to(:sources, row % bills)}\r{to_version_field}{clear_line}{after}{save}"
    }
    :delete_version(row) if bills > 1 => {
      is_cited = @notes.any(note => note.version == @versions[row % bills])
      if not is_cited { @versions.remove(row % bills) }
      "{go_to(:sources, row % bills)}dy{if is_cited { "\r" } else { "" }}"
    }
    :add_note(bill, pages) => {
      @notes.push(ModelNote { version: @versions[bill % bills], pages: sections[pages] })
      "2a{@versions[bill % bills]}\r{sections[pages]}\r"
    }
    :insert_note(at, bill, pages) if notes > 0 => {
      version = @versions[bill % bills]
      @notes.insert(at % notes, ModelNote { version, pages: sections[pages] })
      "{go_to(:footnotes, at % notes)}i{version}\r{sections[pages]}\r"
    }
    :change_bill(at, bill) if notes > 0 => {
      @notes[at % notes].version = @versions[bill % bills]
      "{go_to(:footnotes, at % notes)}\r{@versions[bill % bills]}{save}"
    }
    :change_pages(at, pages) if notes > 0 => {
      @notes[at % notes].pages = sections[pages]
      "{go_to(:footnotes, at % notes)}\r\r{clear_line}{sections[pages]}\r"
    }
    :abandon_edit(at) if notes > 0 => "{go_to(:footnotes, at % notes)}\rdraft\r99{escape}"
    :move_note(from, to) if notes > 0 => {
      moved = @notes.remove(from % notes)
      @notes.insert(to % notes, moved)
      "{go_to(:footnotes, from % notes)}m{to % notes + 1}\r"
    }
    :move_up(at) if notes > 0 => {
      if at % notes > 0 { @notes.swap(at % notes, at % notes - 1) }
      "{go_to(:footnotes, at % notes)}K"
    }
    :move_down(at) if notes > 0 => {
      if at % notes + 1 < notes { @notes.swap(at % notes, at % notes + 1) }
      "{go_to(:footnotes, at % notes)}J"
    }
    :delete_note(at) if notes > 0 => {
      @notes.remove(at % notes)
      "{go_to(:footnotes, at % notes)}dy"
    }
    else => ""
  }
}

fn Model.note_text(self, at: Int) -> Text {
  note = @notes[at]
  ending = if note.pages == "" { "." } else { ", {note.pages}." }
  if not @notes[..at].any(earlier => earlier.version == note.version) {
    return "H.R. 1234, 118th Cong. ({note.version}, 2023){ending}"
  }

  if @notes[at - 1] == note { return "Ibid." }
  if @notes[at - 1].version == note.version and note.pages != "" { return "Ibid.{ending}" }
  if @versions.size == 1 { "H.R. 1234{ending}" } else { "H.R. 1234 ({note.version}){ending}" }
}

fn check_steps(steps: [Step]) {
  var model = Model { versions: [], notes: [], last_version: 0 }
  for _ in 0..3 { model.versions.push(model.new_version()) }
  bills = model.versions.map(version => sample_with(:bill, [(:version, version)]))
  var user = Driver(memo_of(bills))

  for step in [Step.add_note(2, 1), :add_note(1, 0), :add_note(2, 2)] + steps {
    user.press(model.apply(step))
    work = user.app.work
    expect not user.app.has_open_form()
    expect work.memo.sources == model.versions.map(name => sample_with(:bill, [(:version, name)]))
    expect model.notes == work.memo.footnotes.map(footnote => ModelNote {
      version: work.memo.sources[footnote.cites[0].source].get(:version),
      pages: footnote.cites[0].pages,
    })

    expect work.written.notes.map(note => note.line.plain())
      == List.filled_by(model.notes.size, at => model.note_text(at))
  }
}

test "the screens change just what was asked for, and the notes follow" (steps: Steps) {
  check_steps(steps)
}

test "each kind of step works on a row that isn't the first" {
  check_steps([
    :add_version(1),
    :rename_version(2),
    :delete_version(2),
    :delete_version(0),
    :insert_note(1, 2, 1),
    :change_pages(1, 2),
    :change_bill(2, 1),
    :abandon_edit(3),
    :move_note(3, 1),
    :move_up(2),
    :move_down(2),
    :delete_note(1),
  ])
}
