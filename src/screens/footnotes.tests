import /src/helpers { cite, remarked_cites, string_cite_notes, string_cites }
import ./driver { Driver, clear_line, down, user_at, user_with, user_with_long_footnote }

const full_bill = "H.R. 1234, 118th Cong. (as introduced, 2023)."

test "moving a footnote rewrites the notes" {
  var user = user_with([[cite(1, "4")], [cite(0)], [cite(1, "9")]])
  expect user.notes_after("KJJJ") == [full_bill, "Budget Office, Outlook (2022), 9.", "Ibid., 4."]
  expect user.screen_after("m4\r").contains("no such footnote")
  expect user.notes_after("{clear_line}1\r")
    == ["Budget Office, Outlook (2022), 4.", full_bill, "Budget Office, Outlook, 9."]
}

test "deleting the first mention puts the next one in full" {
  var user = user_with([[cite(1, "4")], [cite(1, "9")]])
  expect user.notes_after("dndy") == ["Budget Office, Outlook (2022), 9."]
}

test "the list says of each citation whether it's full, short or repeated" {
  var user = user_at(1, 1)
  rows = user.screen_after("").lines().map(row => "{row.replace("│", "").trim_end()}")
  expect rows[5..10] == [
    " 2 short    H.R. 1 (enrolled), § 2.",
    " 3 repeated See ibid., § 3;",
    "   full     but see H.R. 1, 118th Cong. (as introduced, 2023), § 3.",
    " 4 full     GAO, Water in the U.S. (2023), 7;",
    "   short    cf. GAO, Water in the U.S., 9.",
  ]
}

test "a second citation stops the next note's Ibid., until it's removed" {
  var user = user_at(2, 1)
  added = user.notes_after("csmith\r13\r")
  expect added[1..3] == [
    "H.R. 1 (enrolled), § 2; Smith, “Lead Pipes,” 13.",
    "See H.R. 1 (enrolled), § 3; but see H.R. 1, 118th Cong. (as introduced, 2023), § 3.",
  ]
  expect user.screen_after("x").contains("Remove this citation from footnote 2?")
  expect user.notes_after("n") == added
  expect user.notes_after("xy") == string_cite_notes
}

test "removing a footnote's only citation deletes the footnote, and deleting takes all it has" {
  var user = user_at(2, 1)
  expect user.screen_after("x").contains("Delete footnote 2?")
  user.press("y{down}dy")
  footnotes = string_cites().footnotes
  expect user.app.work.memo.footnotes == footnotes[..1] + footnotes[3..]
}

test "the first mention is in full, however citations and footnotes are moved" {
  var user = user_at(4, 2)
  notes = user.notes_after("[{down.repeat(each(2, 4))}m1\r")
  expect [notes[0], notes[1], notes[4]] == [
    "See, e.g., Jane Smith, “Lead Pipes,” Governing (2023); GAO, Water in the U.S. (2023); CBO, Outlook (2023), 4ff.",
    "See CBO, Outlook, 4; Smith, “Lead Pipes,” 12; see also H.R. 1, 118th Cong. (enrolled, 2023), § 2.",
    "Cf. GAO, Water in the U.S., 9; GAO, Water in the U.S., 7.",
  ]
}

test "a source that's cited anywhere is in the bibliography, and can't be deleted" {
  var user = user_at(3, 2)
  expect user.app.work.written.bibliography.size == 5
  expect user.screen_after("1{down.repeat(3)}d").contains("Footnote 3 cites it.")
  expect user.notes_after("\r2xy")[2] == "See ibid., § 3."
  expect user.app.work.written.bibliography.size == 4

  notes = user.notes_after("1dy")
  expect notes[1] == "H.R. 1, § 2."
  expect notes[0] == string_cite_notes[0] and notes[3..] == string_cite_notes[3..]
}

test "a remark moves with its citation" {
  // Smith then follows a note that cites only Smith, so it's short only in a house without "Ibid.".
  (repeated, smith) = each((`Ibid., {pages}.`, "ibid.,"), ("", "Smith, “Lead Pipes,”"))
  var memo = remarked_cites()
  memo.style.set(:repeated, repeated)
  var user = user_at(1, 2, memo)
  expect user.notes_after("[{down.repeat(5)}m1\r")[..2] == [
    "Jane Smith, “Lead Pipes,” Governing (2023) (urging grants).",
    "But see {smith} 12 (doubting that figure); see CBO, Outlook (2023), 4 (estimating $4 billion).",
  ]
}

test "the list and the output show the remarks" {
  var user = Driver(remarked_cites())
  screen = user.screen_after(each("2", "4"))
  expect screen.contains("4 (estimating $4 billion);") and screen.contains("Ibid. (noting gaps).")
}

test "every key that the list takes is on the screen" {
  var user = user_at(each(1, 2), 1)
  help = user.screen_after("").lines()[22..].join("  ")
  for event in user.session.active_events() {
    if event is :key(:char(key), :plain) and not key.is_digit() {
      name = if key is 'A'..='Z' { "shift+{key.lower_ascii()}" } else { "{key}" }
      expect "  {help}".contains("  {name} ")
    }
  }

  expect help.contains("enter edit") and help.contains("c add citation")
}

test "a long footnote doesn't hide the keys of its form, or of the question that deletes it" {
  var user = user_with_long_footnote()
  expect user.screen_after("d").contains("y yes  n no  escape cancel")
  expect user.screen_after("n\r").contains("ctrl+t next signal  ctrl+s save  escape cancel")
}
