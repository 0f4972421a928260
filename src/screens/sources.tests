import /src/helpers { cite, memo_of, sample_with }
import /src/samples
import /src/source { Field, Kind }
import ./driver { Driver, clear_line, down, escape, save, up }

test "each type opens its own fields" {
  var user = Driver()
  bill = user.screen_after("ab")
  expect bill.contains("Version *") and not bill.contains("Witness")
  user.press(escape)
  hearing = user.screen_after("ah")
  expect hearing.contains("Witness") and not hearing.contains("Version")
}

test "the citation takes shape as a source is typed, and Enter in the last field saves it" {
  var user = Driver()
  expect user.screen_after("abS. 5").contains("S. 5, ‹Legislature› (‹Version›, ‹Year›).")
  expect user.screen_after("\r\t{down}118th Cong.\r\renrolled\r2024")
    .contains("S. 5, 118th Cong. (enrolled, 2024).")
  expect user.app.work.memo.sources.is_empty()
  expect user.screen_after("\r\r").contains("1 Bill    S. 5.")
}

test "saving too early goes to the field that's missing" {
  var user = Driver()
  expect user.screen_after("abS. 5{up}{save}").contains("“Legislature” is required.")
  expect user.session.focused_name() == "legislature"
}

test "a new version of a bill is told from the old one, even in the preview" {
  var user = Driver(memo_of([samples.minimal(:bill)]))
  expect user.screen_after("c{save}as introduced\t2023{save}")
    .contains("already entered, as source 1")
  expect user.screen_after("{up}{clear_line}enrolled").contains("H.R. 1234 (enrolled).")
  screen = user.screen_after(save)
  expect screen.contains("H.R. 1234 (as introduced).") and screen.contains("H.R. 1234 (enrolled).")
}

test "an edit counts only once it's saved" {
  var user = Driver(memo_of([samples.minimal(:bill)]))
  expect user.screen_after("\r5{escape}").contains("Leave this form?")
  expect user.screen_after("y").contains("1 Bill    H.R. 1234.")

  user.press("\r5{escape}")
  expect user.screen_after("n{save}").contains("1 Bill    H.R. 12345.")
}

test "deleting asks first, and is refused for a source that's cited" {
  var user = Driver(memo_of([samples.minimal(:bill), samples.minimal(:report)], [[cite(0)]]))
  expect user.screen_after("dy").contains("Footnote 1 cites it.")
  user.press("\r{down}dn")
  expect user.app.work.memo.sources.size == 2
  user.press("dy")
  expect user.app.work.memo.sources == [samples.minimal(:bill)]
}

test "the preview of an edit is of the source that's being edited" {
  var user = Driver(memo_of([samples.minimal(:bill), samples.minimal(:report)]))
  screen = user.screen_after("\r5")
  expect screen.contains("H.R. 12345, 118th Cong.") and not screen.contains("Budget Office")
}

test "a new version of a bill doesn't take the old one's year or URL" {
  introduced = sample_with(:bill, [(:number, "H.R. 1"), (:url, "https://example.org/ih")])
  var user = Driver(memo_of([introduced]))
  expect user.screen_after("cenrolled{save}").contains("“Year” is required.")
  user.press("2024{save}")
  expect user.app.work.written.citations[1].whole(:full).plain()
    == "H.R. 1, 118th Cong. (enrolled, 2024)."
  expect user.app.work.memo.sources[0] == introduced
}

// A bill keeps these from one version to the next.
const lasting_fields: List<Field> = [:number, :title, :short_title, :legislature, :session]

test "a new version keeps only what a bill's versions share, and any other copy keeps everything" {
  kind = each(Kind.all)
  (original, fields) = (samples.complete(kind), kind.fields())
  var user = Driver(memo_of([original]))
  rows = user.screen_after("c").lines().map(row => "{row}")
  for at, field in fields {
    expect rows[2 + at].contains(field.label)
    is_blank = rows[2 + at].contains(field.hint)
    expect is_blank == (kind is :bill and not lasting_fields.has(field))
    expect is_blank or rows[2 + at].contains(original.get(field))
  }

  expect user.session.focused_name() == if kind is :bill { "version" } else { fields[0].name }

  // An edit still starts at the top.
  user.press(escape)
  user.press("\r")
  expect user.session.focused_name() == fields[0].name
}

test "an article's form follows the cursor on a terminal of 11 rows" {
  var user = Driver()
  user.session.resize((80, 11))
  expect user.screen_after("aa{"\t".repeat(9)}xyz").contains("URL            xyz")
  expect user.screen_after(up.repeat(9)).contains("Authors")
}
