import /src/helpers {
  cbo_report, cite, memo_of, remarked_cites, remarked_notes, sample_with, string_cite_notes,
}
import ./driver {
  Driver, backspace, clear_line, down, escape, next_signal, save, to_remark, up, user_at, user_with,
  user_with_long_footnote,
}

// The words in the preview, however they're wrapped.
fn preview_in(screen: Str) -> Text {
  rows = screen.lines()
  top = rows.find_where(row => row.contains("╭ Preview")) else return ""
  inside = rows[top + 1..].filter(row => row.starts_with("│")).join(" ").replace("│", "")
  inside.words().list().join(" ")
}

test "a footnote's source is found by searching or by the arrows, and its note is previewed" {
  var user = user_with([])
  expect user.screen_after("a2022 OUTL\r4").contains("Budget Office, Outlook (2022), 4.")
  expect user.screen_after("\ra\r9").contains("repeated Ibid., 9.")
  expect user.notes_after("\ribill\r\ra{down}{save}") == [
    "Budget Office, Outlook (2022), 4.",
    "H.R. 1234, 118th Cong. (as introduced, 2023).",
    "Budget Office, Outlook, 9.",
    "Budget Office, Outlook.",
  ]
}

test "a footnote can't be saved without a source" {
  var user = user_with([])
  expect user.screen_after("anothing\r\r{save}").contains("No source matches.")
  expect user.notes_after(escape) == []

  var newcomer = Driver()
  expect newcomer.screen_after("2a").contains("add a source first")
}

test "editing a footnote starts from its source and its pages" {
  var user = user_with([[cite(1, "4")]])
  expect user.notes_after("\r\r2\r") == ["Budget Office, Outlook (2022), 42."]
}

test "a new citation or footnote starts with the source that's cited just before it" {
  var user = user_at(5, 1)
  expect user.notes_after("c{save}")[4].ends_with("4ff.; CBO, Outlook.")
  expect user.notes_after("a{save}")[7] == "Smith, “Lead Pipes.”"
}

test "a search changes the cited source only while it rules that one out" {
  (keys, title) = each(
    ("0{backspace}", "Dams"),
    (" ", "Dams"),
    ("cbo", "Dams"),
    ("z{backspace}", "Dams"),
    ("out{backspace.repeat(3)}", "Dams"),
    ("out", "Outlook"),
    ("{down}z{backspace}", "Farms"),
  )
  reports = ["Outlook", "Dams", "Farms"].map(name => cbo_report(name))
  var user = Driver(memo_of(reports, [[cite(1, "5", remark: "noting gaps")]]))
  expect user.notes_after("2\r{keys}{save}") == ["CBO, {title} (2023), 5 (noting gaps)."]
}

test "a search that rules out the picked source goes back to the one that the form opened with" {
  farms = cbo_report("Farms", [(:authors, "Álvarez, Ana")])
  var user = Driver(memo_of([cbo_report("Dam Outlays"), cbo_report("Dams"), farms], [[cite(1)]]))
  expect user.notes_after("2\r{down}dam{save}") == ["CBO, Dams (2023)."]
  expect user.notes_after("\ralvarez{save}") == ["Ana Álvarez, CBO, Farms (2023)."]
}

type Searched = Int where 0 <= it < 4
type SearchKey = letter(Searched) | space | erase | clear | up | down
type SearchKeys = List<SearchKey> where it.size <= 8

// These letters are in no other field. A search for one leaves some of the titles, or none.
const searched_titles = ["x", "x y", "y z", "x z"]
const searched_letters = ["x", "y", "z", "q"]

test "the form keeps to the source that was picked or opened, whenever the search matches it" (
  opened: Searched,
  is_new: Bool,
  keys: SearchKeys,
) {
  reports = searched_titles.map(title => cbo_report(title))
  var user = Driver(memo_of(reports, [[cite(opened)]]))
  user.press(if is_new { "2i" } else { "2\r" })
  first = if is_new { 0 } else { opened }

  var query = "", picked: Int = first, matches: List<Int> = [0, 1, 2, 3], selected: Int? = first
  for key in keys {
    match key {
      :letter(choice) => query += searched_letters[choice]
      :space => query += " "
      :erase => _ = query.pop()
      :clear => query = ""
      :up | :down => if selected is some(current) and matches.find(current) is some(row) {
        picked = matches.get(if key is :up { row - 1 } else { row + 1 }) else picked
      }
    }

    matches =
      [0, 1, 2, 3].filter(at => query.words().all(word => searched_titles[at].contains(word)))
    selected = [picked, first].first_where(wanted => matches.has(wanted)) else matches.first()
    screen = user.screen_after(match key {
      :letter(choice) => searched_letters[choice]
      :space => " "
      :erase => backspace
      :clear => clear_line
      :up => up
      :down => down
    })

    expect preview_in(screen)
      == if selected is some(at) {
        "full CBO, {searched_titles[at]} (2023)."
      } else {
        "No source matches."
      }
  }

  user.press(save)
  expect user.app.work.memo.footnotes[0].cites[0].source == (selected else opened)
}

test "punctuation that's typed around the pages is dropped, even if there are no pages" {
  var user = user_with([[cite(1, "4")]])
  expect user.notes_after("a\r 4, \ra\r, \r")[1..] == ["Ibid.", "Budget Office, Outlook."]
}

test "a signal is set, changed and cleared in the form, from either field" {
  var user = user_at(2, 1)
  field = each("", "\t")
  for signal in ["See ", "See also ", "See, e.g., ", "Cf. ", "But see ", ""] {
    note = "{signal}H.R. 1 (enrolled), § 2."
    expect preview_in(user.screen_after("\r{field}{next_signal}")) == "short {note}"
    expect user.notes_after(save)[1] == note
  }

  expect user.notes_after("\r{next_signal}{escape}") == string_cite_notes
}

test "a remark is entered from either field, by a key that's on the screen" {
  var user = user_at(4, 1, remarked_cites())
  expect user.screen_after(each("\r", "\r\t")).contains("ctrl+r remark")
  expect preview_in(user.screen_after("{to_remark}sa{to_remark}me")) == "repeated Ibid. (same)."
  expect user.notes_after(each("\r", save))[2..4] == ["Ibid. (noting gaps).", "Ibid. (same)."]
}

test "Tab stops at the remark only if the citation has one" {
  (footnote, fields) = each((4, ["pages", "query", "pages"]), (5, ["pages", "remark", "query"]))
  var user = user_at(footnote, 1, remarked_cites())
  user.press("\r")
  for field in fields {
    user.press("\t")
    expect user.session.focused_name() == field
  }
}

test "a remark is retyped or cleared" {
  (typed, note) = each(
    ("(urging   grants);", "Smith, “Lead Pipes” (urging grants)."),
    ("(a) and (b)", "Smith, “Lead Pipes” ((a) and (b))."),
    ("((a))", "Smith, “Lead Pipes” ((a))."),
    ("asking who pays?", "Smith, “Lead Pipes” (asking who pays?)."),
    ("( )", "Smith, “Lead Pipes.”"),
    ("   ", "Smith, “Lead Pipes.”"),
  )
  var user = user_at(5, 1, remarked_cites())
  expect user.notes_after("\r{to_remark}{clear_line}{typed}\r")[4] == note

  // Saving the form again changes nothing.
  expect user.notes_after("\r\r\r")[4] == note and not user.app.has_open_form()
}

test "a change to a remark is previewed, and Esc abandons it" {
  var user = user_at(5, 1, remarked_cites())
  expect preview_in(user.screen_after("\r{to_remark} now"))
    == "short Smith, “Lead Pipes” (urging grants now)."
  expect user.notes_after(escape) == remarked_notes
}

test "the preview shows all of a long hearing" {
  title = "Oversight of the Drinking Water and Wastewater Provisions of the Infrastructure "
    + "Investment and Jobs Act"
  committee = "Subcommittee on Environment, Manufacturing, and Critical Materials of the House "
    + "Committee on Energy and Commerce"
  hearing = sample_with(:hearing, [
    (:title, title),
    (:committee, committee),
    (:legislature, "118th Cong."),
    (:number, "Serial No. 118-42"),
    (:witness, "the Assistant Administrator for Water"),
    (:date, "March 8"),
    (:url, "https://example.org/hearings/118-42"),
  ])
  var user = Driver(memo_of([hearing]))
  expect preview_in(user.screen_after("2a\r14–16"))
    == "full {title}: Hearing before the {committee}, 118th Cong., Serial No. 118-42 "
      + "(March 8, 2023), 14–16 (statement of the Assistant Administrator for Water), "
      + "https://example.org/hearings/118-42."
}

type Rows = Int where 15 <= it <= 40

test "the preview is whole if it fits under a list of three rows, which it never squeezes" (
  rows: Rows,
  choice: u8,
) {
  // The tabs, the keys, two inputs, a rule and three borders take eleven rows.
  room = rows - 11 - 3
  for length in [1 + choice % room, room, room + 1] {
    // Each word of the URL takes a row.
    url = List.filled(length - 1, "x".repeat(60)).join(" ")
    bills =
      ["S. 1", "S. 2", "S. 3"].map(number => sample_with(:bill, [(:number, number), (:url, url)]))
    var user = Driver(memo_of(bills))
    user.session.resize((80, rows))
    screen = user.screen_after("2a")
    expect screen.contains("Bill    S. 3.") and screen.contains("ctrl+s save")
    expect (preview_in(screen) == "full {user.notes_after(save)[0]}") == (length <= room)
  }
}

test "the preview shows the whole footnote, with the citation as it's being edited" {
  var user = user_at(1, 2)
  expect preview_in(user.screen_after("\r\r3"))
    == "full {string_cite_notes[0].replace("12", "123")}"
}

test "the preview of a footnote that doesn't fit shows the citation that's being edited" {
  var user = user_with_long_footnote()
  screen = user.screen_after("\r\rx")
  expect preview_in(screen) == "short CBO, Outlook, 160x." and screen.contains("citation 62 of 62")
  expect user.notes_after(escape)[3].ends_with("; CBO, Outlook, 160.")
}

type Columns = Int where 60 <= it <= 100

test "the preview gives up the whole footnote only once it has filled its room" (
  columns: Columns,
  choice: u8,
) {
  room = 2 + choice % 4
  var user = user_with([[cite(1)]]), rows_used = 0

  // The form's keys take 61 columns.
  key_rows = if columns < 61 { 2 } else { 1 }
  user.session.resize((columns, room + 13 + key_rows))
  loop {
    screen = user.screen_after("c")
    note = user.notes_after(save)[0]
    if not screen.contains("Preview of citation") {
      expect preview_in(screen) == "short {note}"
      (_, below_title) = screen.cut_text("╭ Preview")
      rows_used = (below_title else "").lines()
        .count(row => row.starts_with("│") and not row.replace("│", "").is_blank())
      continue
    }

    expect preview_in(screen) == "short Budget Office, Outlook." and rows_used == room
    return
  }
}
