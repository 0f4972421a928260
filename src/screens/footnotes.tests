import /src/helpers { memo_of, sample_with }
import /src/samples
import ./driver { Driver, clear_line, down, escape, save }

const full_bill = "H.R. 1234, 118th Cong. (as introduced, 2023)."

fn user_with(footnotes: [(Size, Str)]) -> Driver {
  var user = Driver(
    memo_of([samples.minimal(:bill), sample_with(:report, [(:title, "Outlook")])], footnotes)
  )
  user.press("2")
  user
}

fn notes_after(edit user: Driver, keys: Str) -> List<Text> {
  user.press(keys)
  user.app.work.written.notes.map(note => note.line.plain())
}

test "a footnote's source is found by searching or by the arrows, and its note is previewed" {
  var user = user_with([])
  expect user.screen_after("a2022 OUTL\r4").contains("Budget Office, Outlook (2022), 4.")
  expect user.screen_after("\ra\r9").contains("repeated Ibid., 9.")
  expect notes_after(edit user, "\ribill\r\ra{down}{save}") == [
    "Budget Office, Outlook (2022), 4.",
    full_bill,
    "Budget Office, Outlook, 9.",
    "Budget Office, Outlook.",
  ]
}

test "a footnote can't be saved without a source" {
  var user = user_with([])
  expect user.screen_after("anothing\r\r{save}").contains("No source matches.")
  expect notes_after(edit user, escape) == []

  var newcomer = Driver()
  expect newcomer.screen_after("2a").contains("add a source first")
}

test "editing a footnote starts from its source and its pages" {
  var user = user_with([(1, "4")])
  expect notes_after(edit user, "\r\r2\r") == ["Budget Office, Outlook (2022), 42."]
}

test "moving a footnote rewrites the notes" {
  var user = user_with([(1, "4"), (0, ""), (1, "9")])
  expect notes_after(edit user, "KJJJ")
    == [full_bill, "Budget Office, Outlook (2022), 9.", "Ibid., 4."]
  expect user.screen_after("m4\r").contains("no such footnote")
  expect notes_after(edit user, "{clear_line}1\r")
    == ["Budget Office, Outlook (2022), 4.", full_bill, "Budget Office, Outlook, 9."]
}

test "deleting the first mention puts the next one in full" {
  var user = user_with([(1, "4"), (1, "9")])
  expect notes_after(edit user, "dndy") == ["Budget Office, Outlook (2022), 9."]
}

test "punctuation that's typed around the pages is dropped, even if there are no pages" {
  var user = user_with([(1, "4")])
  expect notes_after(edit user, "a\r 4, \ra\r, \r")[1..] == ["Ibid.", "Budget Office, Outlook."]
}

// The words in the preview, however they're wrapped.
fn preview_in(screen: Str) -> Text {
  rows = screen.lines()
  top = rows.find_where(row => row.contains("╭ Preview")) else return ""
  inside = rows[top + 1..].filter(row => row.starts_with("│")).join(" ").replace("│", "")
  inside.words().list().join(" ")
}

test "the preview shows all of a long hearing" {
  title = "Oversight of the Drinking Water and Wastewater Provisions of the Infrastructure "
    + "Investment and Jobs Act"
  committee = "Subcommittee on Environment, Manufacturing, and Critical Materials of the House "
    + "Committee on Energy and Commerce"
  hearing = sample_with(:hearing, [
    (:title, title),
    (:committee, committee),
    (:legislature, "118th Cong."),
    (:number, "Serial No. 118-42"),
    (:witness, "the Assistant Administrator for Water"),
    (:date, "March 8"),
    (:url, "https://example.org/hearings/118-42"),
  ])
  var user = Driver(memo_of([hearing]))
  expect preview_in(user.screen_after("2a\r14–16"))
    == "full {title}: Hearing before the {committee}, 118th Cong., Serial No. 118-42 "
      + "(March 8, 2023), 14–16 (statement of the Assistant Administrator for Water), "
      + "https://example.org/hearings/118-42."
}

type Rows = Int where 15 <= it <= 40

test "the preview is whole if it fits under a list of three rows, which it never squeezes" (
  rows: Rows,
  choice: u8,
) {
  // The tabs, the keys, two inputs, a rule and three borders take eleven rows.
  room = rows - 11 - 3
  for length in [1 + choice % room, room, room + 1] {
    // Each word of the URL takes a row.
    url = List.filled(length - 1, "x".repeat(60)).join(" ")
    bills =
      ["S. 1", "S. 2", "S. 3"].map(number => sample_with(:bill, [(:number, number), (:url, url)]))
    var user = Driver(memo_of(bills))
    user.session.resize((80, rows))
    screen = user.screen_after("2a")
    expect screen.contains("Bill    S. 3.") and screen.contains("ctrl+s save")
    expect (preview_in(screen) == "full {notes_after(edit user, save)[0]}") == (length <= room)
  }
}
