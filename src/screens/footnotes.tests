import /src/helpers {
  bill_and_report, cbo_report, cite, memo_of, remarked_cites, remarked_notes, sample_with,
  string_cite_notes, string_cites,
}
import /src/memo { Memo }
import ./driver { Driver, backspace, clear_line, down, escape, next_signal, save, to_remark, up }

const full_bill = "H.R. 1234, 118th Cong. (as introduced, 2023)."

fn user_with(footnotes: [List<Cite>]) -> Driver {
  var user = Driver(bill_and_report(footnotes))
  user.press("2")
  user
}

fn notes_after(edit user: Driver, keys: Str) -> List<Text> {
  user.press(keys)
  user.app.work.written.notes.map(note => note.line.plain())
}

test "a footnote's source is found by searching or by the arrows, and its note is previewed" {
  var user = user_with([])
  expect user.screen_after("a2022 OUTL\r4").contains("Budget Office, Outlook (2022), 4.")
  expect user.screen_after("\ra\r9").contains("repeated Ibid., 9.")
  expect notes_after(edit user, "\ribill\r\ra{down}{save}") == [
    "Budget Office, Outlook (2022), 4.",
    full_bill,
    "Budget Office, Outlook, 9.",
    "Budget Office, Outlook.",
  ]
}

test "a footnote can't be saved without a source" {
  var user = user_with([])
  expect user.screen_after("anothing\r\r{save}").contains("No source matches.")
  expect notes_after(edit user, escape) == []

  var newcomer = Driver()
  expect newcomer.screen_after("2a").contains("add a source first")
}

test "editing a footnote starts from its source and its pages" {
  var user = user_with([[cite(1, "4")]])
  expect notes_after(edit user, "\r\r2\r") == ["Budget Office, Outlook (2022), 42."]
}

test "a search changes the cited source only while it rules that one out" {
  (keys, title) = each(
    ("0{backspace}", "Dams"),
    (" ", "Dams"),
    ("cbo", "Dams"),
    ("z{backspace}", "Dams"),
    ("out{backspace.repeat(3)}", "Dams"),
    ("out", "Outlook"),
    ("{down}z{backspace}", "Farms"),
  )
  reports = ["Outlook", "Dams", "Farms"].map(name => cbo_report(name))
  var user = Driver(memo_of(reports, [[cite(1, "5", remark: "noting gaps")]]))
  expect notes_after(edit user, "2\r{keys}{save}") == ["CBO, {title} (2023), 5 (noting gaps)."]
}

type Searched = Int where 0 <= it < 4
type SearchKey = letter(Searched) | space | erase | clear | up | down
type SearchKeys = List<SearchKey> where it.size <= 8

// These letters are in no other field. A search for one leaves some of the titles, or none.
const searched_titles = ["x", "x y", "y z", "x z"]
const searched_letters = ["x", "y", "z", "q"]

test "the form keeps to the source that was picked or opened, whenever the search matches it" (
  opened: Searched,
  is_new: Bool,
  keys: SearchKeys,
) {
  reports = searched_titles.map(title => cbo_report(title))
  var user = Driver(memo_of(reports, [[cite(opened)]]))
  user.press(if is_new { "2i" } else { "2\r" })
  first = if is_new { 0 } else { opened }

  var query = "", picked: Int = first, matches: List<Int> = [0, 1, 2, 3], selected: Int? = first
  for key in keys {
    match key {
      :letter(choice) => query += searched_letters[choice]
      :space => query += " "
      :erase => _ = query.pop()
      :clear => query = ""
      :up | :down => if selected is some(current) and matches.find(current) is some(row) {
        picked = matches.get(if key is :up { row - 1 } else { row + 1 }) else picked
      }
    }

    matches =
      [0, 1, 2, 3].filter(at => query.words().all(word => searched_titles[at].contains(word)))
    selected = [picked, first].first_where(wanted => matches.has(wanted)) else matches.first()
    screen = user.screen_after(match key {
      :letter(choice) => searched_letters[choice]
      :space => " "
      :erase => backspace
      :clear => clear_line
      :up => up
      :down => down
    })

    expect preview_in(screen)
      == if selected is some(at) {
        "full CBO, {searched_titles[at]} (2023)."
      } else {
        "No source matches."
      }
  }

  user.press(save)
  expect user.app.work.memo.footnotes[0].cites[0].source == (selected else opened)
}

test "moving a footnote rewrites the notes" {
  var user = user_with([[cite(1, "4")], [cite(0)], [cite(1, "9")]])
  expect notes_after(edit user, "KJJJ")
    == [full_bill, "Budget Office, Outlook (2022), 9.", "Ibid., 4."]
  expect user.screen_after("m4\r").contains("no such footnote")
  expect notes_after(edit user, "{clear_line}1\r")
    == ["Budget Office, Outlook (2022), 4.", full_bill, "Budget Office, Outlook, 9."]
}

test "deleting the first mention puts the next one in full" {
  var user = user_with([[cite(1, "4")], [cite(1, "9")]])
  expect notes_after(edit user, "dndy") == ["Budget Office, Outlook (2022), 9."]
}

test "punctuation that's typed around the pages is dropped, even if there are no pages" {
  var user = user_with([[cite(1, "4")]])
  expect notes_after(edit user, "a\r 4, \ra\r, \r")[1..] == ["Ibid.", "Budget Office, Outlook."]
}

// A user who has selected this citation of this footnote, both counted from 1.
fn user_at(footnote: Size, cite: Size, take memo: Memo = string_cites()) -> Driver {
  var user = Driver(memo)
  above = user.app.work.memo.footnotes[..footnote - 1].sum(earlier => earlier.cites.size)
  user.press("2{down.repeat(above + cite - 1)}")
  user
}

test "the list says of each citation whether it's full, short or repeated" {
  var user = user_at(1, 1)
  rows = user.screen_after("").lines().map(row => "{row.replace("│", "").trim_end()}")
  expect rows[5..10] == [
    " 2 short    H.R. 1 (enrolled), § 2.",
    " 3 repeated See ibid., § 3;",
    "   full     but see H.R. 1, 118th Cong. (as introduced, 2023), § 3.",
    " 4 full     GAO, Water in the U.S. (2023), 7;",
    "   short    cf. GAO, Water in the U.S., 9.",
  ]
}

test "a second citation stops the next note's Ibid., until it's removed" {
  var user = user_at(2, 1)
  added = notes_after(edit user, "csmith\r13\r")
  expect added[1..3] == [
    "H.R. 1 (enrolled), § 2; Smith, “Lead Pipes,” 13.",
    "See H.R. 1 (enrolled), § 3; but see H.R. 1, 118th Cong. (as introduced, 2023), § 3.",
  ]
  expect user.screen_after("x").contains("Remove this citation from footnote 2?")
  expect notes_after(edit user, "n") == added
  expect notes_after(edit user, "xy") == string_cite_notes
}

test "removing a footnote's only citation deletes the footnote, and deleting takes all it has" {
  var user = user_at(2, 1)
  expect user.screen_after("x").contains("Delete footnote 2?")
  user.press("y{down}dy")
  footnotes = string_cites().footnotes
  expect user.app.work.memo.footnotes == footnotes[..1] + footnotes[3..]
}

test "the first mention is in full, however citations and footnotes are moved" {
  var user = user_at(4, 2)
  notes = notes_after(edit user, "[{down.repeat(each(2, 4))}m1\r")
  expect [notes[0], notes[1], notes[4]] == [
    "See, e.g., Jane Smith, “Lead Pipes,” Governing (2023); GAO, Water in the U.S. (2023); CBO, Outlook (2023), 4ff.",
    "See CBO, Outlook, 4; Smith, “Lead Pipes,” 12; see also H.R. 1, 118th Cong. (enrolled, 2023), § 2.",
    "Cf. GAO, Water in the U.S., 9; GAO, Water in the U.S., 7.",
  ]
}

test "a source that's cited anywhere is in the bibliography, and can't be deleted" {
  var user = user_at(3, 2)
  expect user.app.work.written.bibliography.size == 5
  expect user.screen_after("1{down.repeat(3)}d").contains("Footnote 3 cites it.")
  expect notes_after(edit user, "\r2xy")[2] == "See ibid., § 3."
  expect user.app.work.written.bibliography.size == 4

  notes = notes_after(edit user, "1dy")
  expect notes[1] == "H.R. 1, § 2."
  expect notes[0] == string_cite_notes[0] and notes[3..] == string_cite_notes[3..]
}

test "a new citation or footnote starts with the source that's cited just before it" {
  var user = user_at(5, 1)
  expect notes_after(edit user, "c{save}")[4].ends_with("4ff.; CBO, Outlook.")
  expect notes_after(edit user, "a{save}")[7] == "Smith, “Lead Pipes.”"
}

// The words in the preview, however they're wrapped.
fn preview_in(screen: Str) -> Text {
  rows = screen.lines()
  top = rows.find_where(row => row.contains("╭ Preview")) else return ""
  inside = rows[top + 1..].filter(row => row.starts_with("│")).join(" ").replace("│", "")
  inside.words().list().join(" ")
}

test "a signal is set, changed and cleared in the form, from either field" {
  var user = user_at(2, 1)
  field = each("", "\t")
  for signal in ["See ", "See also ", "See, e.g., ", "Cf. ", "But see ", ""] {
    note = "{signal}H.R. 1 (enrolled), § 2."
    expect preview_in(user.screen_after("\r{field}{next_signal}")) == "short {note}"
    expect notes_after(edit user, save)[1] == note
  }

  expect notes_after(edit user, "\r{next_signal}{escape}") == string_cite_notes
}

test "the preview shows all of a long hearing" {
  title = "Oversight of the Drinking Water and Wastewater Provisions of the Infrastructure "
    + "Investment and Jobs Act"
  committee = "Subcommittee on Environment, Manufacturing, and Critical Materials of the House "
    + "Committee on Energy and Commerce"
  hearing = sample_with(:hearing, [
    (:title, title),
    (:committee, committee),
    (:legislature, "118th Cong."),
    (:number, "Serial No. 118-42"),
    (:witness, "the Assistant Administrator for Water"),
    (:date, "March 8"),
    (:url, "https://example.org/hearings/118-42"),
  ])
  var user = Driver(memo_of([hearing]))
  expect preview_in(user.screen_after("2a\r14–16"))
    == "full {title}: Hearing before the {committee}, 118th Cong., Serial No. 118-42 "
      + "(March 8, 2023), 14–16 (statement of the Assistant Administrator for Water), "
      + "https://example.org/hearings/118-42."
}

type Rows = Int where 15 <= it <= 40

test "the preview is whole if it fits under a list of three rows, which it never squeezes" (
  rows: Rows,
  choice: u8,
) {
  // The tabs, the keys, two inputs, a rule and three borders take eleven rows.
  room = rows - 11 - 3
  for length in [1 + choice % room, room, room + 1] {
    // Each word of the URL takes a row.
    url = List.filled(length - 1, "x".repeat(60)).join(" ")
    bills =
      ["S. 1", "S. 2", "S. 3"].map(number => sample_with(:bill, [(:number, number), (:url, url)]))
    var user = Driver(memo_of(bills))
    user.session.resize((80, rows))
    screen = user.screen_after("2a")
    expect screen.contains("Bill    S. 3.") and screen.contains("ctrl+s save")
    expect (preview_in(screen) == "full {notes_after(edit user, save)[0]}") == (length <= room)
  }
}

test "the preview shows the whole footnote, with the citation as it's being edited" {
  var user = user_at(1, 2)
  expect preview_in(user.screen_after("\r\r3"))
    == "full {string_cite_notes[0].replace("12", "123")}"
}

fn user_with_long_footnote() -> Driver {
  var user = user_at(4, 1)
  for page in 101..=160 { user.press("ccbo\r{page}\r") }
  user
}

test "the preview of a footnote that doesn't fit shows the citation that's being edited" {
  var user = user_with_long_footnote()
  screen = user.screen_after("\r\rx")
  expect preview_in(screen) == "short CBO, Outlook, 160x." and screen.contains("citation 62 of 62")
  expect notes_after(edit user, escape)[3].ends_with("; CBO, Outlook, 160.")
}

type Columns = Int where 60 <= it <= 100

test "the preview gives up the whole footnote only once it has filled its room" (
  columns: Columns,
  choice: u8,
) {
  room = 2 + choice % 4
  var user = user_with([[cite(1)]]), rows_used = 0

  // The form's keys take 61 columns.
  key_rows = if columns < 61 { 2 } else { 1 }
  user.session.resize((columns, room + 13 + key_rows))
  loop {
    screen = user.screen_after("c")
    note = notes_after(edit user, save)[0]
    if not screen.contains("Preview of citation") {
      expect preview_in(screen) == "short {note}"
      (_, below_title) = screen.cut_text("╭ Preview")
      rows_used = (below_title else "").lines()
        .count(row => row.starts_with("│") and not row.replace("│", "").is_blank())
      continue
    }

    expect preview_in(screen) == "short Budget Office, Outlook." and rows_used == room
    return
  }
}

test "every key that the list takes is on the screen" {
  var user = user_at(each(1, 2), 1)
  help = user.screen_after("").lines()[22..].join("  ")
  for event in user.session.active_events() {
    if event is :key(:char(key), :plain) and not key.is_digit() {
      name = if key is 'A'..='Z' { "shift+{key.lower_ascii()}" } else { "{key}" }
      expect "  {help}".contains("  {name} ")
    }
  }

  expect help.contains("enter edit") and help.contains("c add citation")
}

test "a long footnote doesn't hide the keys of its form, or of the question that deletes it" {
  var user = user_with_long_footnote()
  expect user.screen_after("d").contains("y yes  n no  escape cancel")
  expect user.screen_after("n\r").contains("ctrl+t next signal  ctrl+s save  escape cancel")
}

test "a remark is entered from either field, by a key that's on the screen" {
  var user = user_at(4, 1, remarked_cites())
  expect user.screen_after(each("\r", "\r\t")).contains("ctrl+r remark")
  expect preview_in(user.screen_after("{to_remark}sa{to_remark}me")) == "repeated Ibid. (same)."
  expect notes_after(edit user, each("\r", save))[2..4] == ["Ibid. (noting gaps).", "Ibid. (same)."]
}

test "Tab stops at the remark only if the citation has one" {
  (footnote, fields) = each((4, ["pages", "query", "pages"]), (5, ["pages", "remark", "query"]))
  var user = user_at(footnote, 1, remarked_cites())
  user.press("\r")
  for field in fields {
    user.press("\t")
    expect user.session.focused_name() == field
  }
}

test "a remark is retyped or cleared" {
  (typed, note) = each(
    ("(urging   grants);", "Smith, “Lead Pipes” (urging grants)."),
    ("(a) and (b)", "Smith, “Lead Pipes” ((a) and (b))."),
    ("((a))", "Smith, “Lead Pipes” ((a))."),
    ("asking who pays?", "Smith, “Lead Pipes” (asking who pays?)."),
    ("( )", "Smith, “Lead Pipes.”"),
    ("   ", "Smith, “Lead Pipes.”"),
  )
  var user = user_at(5, 1, remarked_cites())
  expect notes_after(edit user, "\r{to_remark}{clear_line}{typed}\r")[4] == note

  // Saving the form again changes nothing.
  expect notes_after(edit user, "\r\r\r")[4] == note and not user.app.has_open_form()
}

test "a change to a remark is previewed, and Esc abandons it" {
  var user = user_at(5, 1, remarked_cites())
  expect preview_in(user.screen_after("\r{to_remark} now"))
    == "short Smith, “Lead Pipes” (urging grants now)."
  expect notes_after(edit user, escape) == remarked_notes
}

test "a remark moves with its citation" {
  // Smith then follows a note that cites only Smith, so it's short only in a house without "Ibid.".
  (repeated, smith) = each((`Ibid., {pages}.`, "ibid.,"), ("", "Smith, “Lead Pipes,”"))
  var memo = remarked_cites()
  memo.style.set(:repeated, repeated)
  var user = user_at(1, 2, memo)
  expect notes_after(edit user, "[{down.repeat(5)}m1\r")[..2] == [
    "Jane Smith, “Lead Pipes,” Governing (2023) (urging grants).",
    "But see {smith} 12 (doubting that figure); see CBO, Outlook (2023), 4 (estimating $4 billion).",
  ]
}

test "the list and the output show the remarks" {
  var user = Driver(remarked_cites())
  screen = user.screen_after(each("2", "4"))
  expect screen.contains("4 (estimating $4 billion);") and screen.contains("Ibid. (noting gaps).")
}
