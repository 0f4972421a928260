import ./helpers {
  bill_and_report, cbo_report, cite, memo_of, remarked_cites, remarked_notes, sample_with,
  string_cite_notes, string_cites,
}
import ./memo { Position }
import ./samples
import ./proofreading
import ./signal { Signal }
import ./source { Kind, Source }

fn note_texts(memo: Memo) -> List<Text> { write(memo).notes.map(note => note.line.plain()) }

test "notes are full, then repeated or short" {
  expect note_texts(bill_and_report([
    [cite(1, "4")],
    [cite(1, "4")],
    [cite(1, "9")],
    [cite(0, "§ 2")],
    [cite(1, "9")],
  ]))
    == [
      "Budget Office, Outlook (2022), 4.",
      "Ibid.",
      "Ibid., 9.",
      "H.R. 1234, 118th Cong. (as introduced, 2023), § 2.",
      "Budget Office, Outlook, 9.",
    ]
}

test "Ibid. isn't used for a whole source, where it would mean the page before" {
  expect note_texts(bill_and_report([[cite(1, "4")], [cite(1)], [cite(1)]]))[1..]
    == ["Budget Office, Outlook.", "Ibid."]
}

test "a house style can do without Ibid., and a note is never blank" {
  var memo = bill_and_report([[cite(1, "4")], [cite(1, "4")]])
  memo.style.set(:repeated, each("", `at {pages}.`))
  expect note_texts(memo)[1] == "Budget Office, Outlook, 4."
}

test "the full citation goes to whichever mention is moved to the front" {
  var memo = bill_and_report([[cite(1, "4")], [cite(0)], [cite(1, "9")]])
  memo.move_footnote(2, 0)
  expect note_texts(memo)[..2] == ["Budget Office, Outlook (2022), 9.", "Ibid., 4."]
  memo.remove_footnote(0)
  expect note_texts(memo)[0] == "Budget Office, Outlook (2022), 4."
}

test "Ibid. only opens a footnote, and only after one that has a single citation" {
  (bill, report) = (Cite { source: 0 }, Cite { source: 1, pages: "4" })
  memo = memo_of(bill_and_report([]).sources, [
    [report, report],
    [report],
    [bill, report],
    [report],
    [report, report, bill],
  ])
  expect note_texts(memo) == [
    "Budget Office, Outlook (2022), 4; Budget Office, Outlook, 4.",
    "Budget Office, Outlook, 4.",
    "H.R. 1234, 118th Cong. (as introduced, 2023); Budget Office, Outlook, 4.",
    "Budget Office, Outlook, 4.",
    "Ibid.; Budget Office, Outlook, 4; H.R. 1234.",
  ]
  expect write(memo).bibliography.map(entry => entry.source) == [1, 0]
}

test "citations are joined by semicolons, each behind its own signal" {
  expect note_texts(string_cites()) == string_cite_notes
}

test "a semicolon goes outside the quotes, and after a question mark" {
  var memo = string_cites()
  for (index, title) in [(helpers.smith, `Defining "Waters"`), (helpers.gao, "Who Pays?")] {
    var retitled = copy memo.sources[index]
    retitled.set(:title, title)
    memo.replace_source(index, retitled)
  }

  expect note_texts(memo)[4]
    == "See, e.g., Smith, “Defining ‘Waters’”; GAO, Who Pays?; CBO, Outlook, 4ff."
}

test "after a signal the house's word for Ibid. is lower case, and the pages never are" {
  (repeated, expected) = each(
    (`Ibid., {pages}.`, "Cf. ibid., Annex B."),
    (`[*Übd.* Cit.] {pages}`, "Cf. [übd. Cit.] Annex B"),
    (`{pages}, Idem.`, "Cf. Annex B, idem."),
    (`†, § {pages}, Ibid.`, "Cf. § Annex B, ibid."),
  )
  var memo = bill_and_report([[cite(1, "4")], [cite(1)]])
  memo.replace_cite(Position { footnote: 1 }, Cite { source: 1, pages: "Annex B", signal: :cf })
  memo.style.set(:repeated, repeated)
  expect note_texts(memo)[1] == expected
}

test "a remark follows its own citation, and the bibliography has none" {
  expect note_texts(remarked_cites()) == remarked_notes
  expect write(remarked_cites()).bibliography.map(entry => entry.line.plain()) == [
    "CBO. Outlook. 2023.",
    "GAO. Water in the U.S. 2023.",
    "Smith, Jane. “Lead Pipes.” Governing (2023).",
  ]
}

test "a remark follows the house's word for Ibid., and its pages" {
  var memo = remarked_cites()
  memo.style.set(:repeated, each(`*Id.* at {pages}.`, `*Id*. at {pages}.`))
  expect note_texts(memo)[2] == "Id. (noting gaps)."
  memo.replace_cite(Position { footnote: 2 }, cite(helpers.gao, "7", :see, "noting gaps"))
  expect note_texts(memo)[2..4] == ["See id. at 7 (noting gaps).", "GAO, Water in the U.S."]
}

test "a period follows a footnote's last remark only if its own pattern ends in one" {
  (short, expected) = each(
    (`*{short_title}*, {pages}`, "Water in the U.S. (same); Outlook, 4ff. (costs in the U.S.)"),
    (`{body}, {pages};`, "GAO (same); CBO, 4ff. (costs in the U.S.)"),
    (`{body}, {pages} et seq.`, "GAO (same); CBO, 4ff. et seq. (costs in the U.S.)."),
    (`{body}, {pages}, *supra.*`, "GAO, supra (same); CBO, 4ff., supra (costs in the U.S.)."),
    (`{pages}, "{body}."`, "“GAO” (same); 4ff., “CBO” (costs in the U.S.)."),
  )
  var memo = remarked_cites()
  memo.style.set(:named(:report, :short), short)
  expect note_texts(memo)[..5] == remarked_notes[..5] and note_texts(memo)[5] == expected
}

test "a word with a period inside it keeps the pattern's before a remark, unless it's set apart" {
  (full, expected) = each(
    (`{title}, {pages}, Congress.gov.`, "Outlook, 4, Congress.gov. (noting gaps)."),
    (`{title}, {pages}, <Congress.gov>.`, "Outlook, 4, Congress.gov (noting gaps)."),
  )
  var memo = memo_of([cbo_report("Outlook")], [[cite(0, "4", remark: "noting gaps")]])
  memo.style.set(:named(:report, :full), full)
  expect note_texts(memo) == [expected]
}

test "a remark can't make one source read like another, or hide that two do" {
  (title, pages, remark, expected) = each(
    ("Budget (Update)", "", "update", "CBO, Budget (2023a) (update)."),
    ("Budget (Update)", "", "outdated", "CBO, Budget (outdated)."),
    ("Budget, 2024", "2024", "outdated", "CBO, Budget (2023a), 2024 (outdated)."),
  )
  remarked = cite(0, pages, remark: remark)
  memo = memo_of([cbo_report("Budget"), cbo_report(title)], [[remarked, remarked]])
  expect write(memo).notes[0].parts[1].line.plain() == expected
}

test "a short citation isn't the title of another source" {
  reports = [
    cbo_report("Budget and Economic Outlook", [(:short_title, "February Outlook")]),
    cbo_report("Budget and Economic Outlook: An Update", [(:year, "2024")]),
  ]
  expect note_texts(memo_of(reports, [[cite(1)], [cite(0)], [cite(1, "4")], [cite(0, "4")]])) == [
    "CBO, Budget and Economic Outlook: An Update (2024).",
    "CBO, Budget and Economic Outlook (2023).",
    "CBO, Budget and Economic Outlook: An Update, 4.",
    "CBO, February Outlook, 4.",
  ]
}

test "another version of a bill gets its own full citation and its own entry" {
  bills = [samples.minimal(:bill), sample_with(:bill, [(:version, "enrolled")])]
  memo = memo_of(bills, [[cite(0)], [cite(1)], [cite(0)]])
  expect note_texts(memo) == [
    "H.R. 1234, 118th Cong. (as introduced, 2023).",
    "H.R. 1234, 118th Cong. (enrolled, 2023).",
    "H.R. 1234 (as introduced).",
  ]
  expect write(memo).bibliography.size == 2
}

test "the bibliography is sorted, and has each cited source once" {
  expect write(bill_and_report([[cite(0)], [cite(1, "4")], [cite(0, "2")]])).bibliography
      .map(entry => entry.line.plain())
    == ["Budget Office. Outlook. 2022.", "H.R. 1234, 118th Cong. (as introduced, 2023)."]
  expect write(bill_and_report([[cite(1)]])).bibliography.map(entry => entry.source) == [1]
  expect write(Memo.new()).bibliography.is_empty()
}

type Choice = Int where 0 <= it < 3
const versions = ["introduced", "reported", "enrolled"]
const sections = ["", "§ 7", "§ 9"]

test "a reader can work out each note's version and section from the text alone" (
  choices: List<(Choice, Choice)>,
) {
  bills = versions.map(version => sample_with(:bill, [(:version, version)]))
  memo = memo_of(bills, choices.map(((bill, section)) => [cite(bill, sections[section])]))
  var bill: Int? = none, section = 0, met = Set<Int?>()
  for at, text in note_texts(memo) {
    if not text.starts_with("Ibid.") {
      bill = versions.find_where(version => text.contains(version))
    }

    if text != "Ibid." {
      section = sections.find_last_where(pages => text.contains(pages)) else 0
    }

    expect bill == choices[at].0 and section == choices[at].1
    expect text.contains("118th Cong.") == not met.has(bill)
    met.add(bill)
  }
}

const remarks = ["", "noting gaps", "asking who pays?"]

data DrawnCite {
  bill: Choice,
  section: Choice,
  signal: Signal?,
  remark: Choice,
  joins_footnote: Bool,
}

type DrawnCites = List<DrawnCite> where it.size <= 12

test "so can a reader of footnotes that have several citations, and signals" (drawn: DrawnCites) {
  var footnotes = List<List<Cite>>()
  for next in drawn {
    if footnotes.is_empty() or not next.joins_footnote { footnotes.push([]) }
    entered = cite(next.bill, sections[next.section], next.signal, remarks[next.remark])
    footnotes[footnotes.size - 1].push(entered)
  }

  bills = versions.map(version => sample_with(:bill, [(:version, version)]))
  var previous = List<Cite>(), met = Set<Size>()
  for at, note in note_texts(memo_of(bills, footnotes)) {
    expect note.ends_with(".") and not note.replace("bid.;", "").contains(".;")
    claim proofreading.is_clean(note)

    var understood = List<Cite>()
    for text in note.split_text("; ") {
      cite = understand(text, previous, opens_note: understood.is_empty())
      expect text.contains("118th Cong.") == not met.has(cite.source)
      met.add(cite.source)
      understood.push(cite)
    }

    expect understood == footnotes[at]
    previous = understood
  }
}

// What a reader takes one citation to mean, who knows what the footnote before it cited.
fn understand(text: Str, previous: [Cite], opens_note: Bool) -> Cite {
  wordings = if opens_note {
    ["See ", "See also ", "See, e.g., ", "Cf. ", "But see "]
  } else {
    ["see ", "see also ", "see, e.g., ", "cf. ", "but see "]
  }

  signal =
    wordings.find_last_where(wording => text.starts_with(wording)).map(index => Signal.all[index])
  pages = sections.last_where(section => text.contains(section)) else ""
  remark = remarks.first_where(words => text.trim_suffix(".").ends_with(" ({words})")) else ""
  expect remarks[1..].sum(words => text.count(words)) == Int(remark != "")
  if versions.find_where(version => text.contains(version)) is some(source) {
    return Cite { source, pages, signal, remark }
  }

  expect text.contains(if signal is none { "Ibid." } else { " ibid." })
  expect opens_note and previous.size == 1
  Cite {
    source: previous[0].source,
    pages: if pages == "" { previous[0].pages } else { pages },
    signal,
    remark,
  }
}

// These are in the order that a librarian would file them.
const filed_titles = ["9 Rivers", "10 Rivers", "The Acequia", "álamo", "New York", "A Newark Story"]

type Filed = Int where 0 <= it < 6

test "the bibliography is in the same order however the sources were entered and cited" (
  cited: List<Filed>,
  first_entered: Filed,
) {
  entry_order = List.filled_by(6, at => (first_entered + at * 5) % 6)
  articles = entry_order.map(title => sample_with(:article, [(:title, filed_titles[title])]))
  footnotes: List<List<Cite>> =
    cited.map(title => [cite(entry_order.find(title) else panic("each title is entered"))])
  expect write(memo_of(articles, footnotes)).bibliography.map(entry => entry.line.plain())
    == Set.of(cited)
      .keys()
      .sorted()
      .map(title => "“{filed_titles[title]}.” Journal of Legislation (2021).")
}

// The bibliography of these sources, which has to be the same however they're entered.
fn filed(sources: [Source], house: Style = Style.standard()) -> List<Text> {
  var found = Set<List<Text>>()
  for first in 0..sources.size {
    rotated = sources[first..] + sources[..first]
    for entered in [rotated.reversed(), rotated] {
      var memo = memo_of(entered, List.filled_by(sources.size, index => [cite(index)]))
      memo.style = house
      found.add(write(memo).bibliography.map(entry => entry.line.plain()))
    }
  }

  expect found.size == 1
  found.keys()[0]
}

test "a title's article is ignored after an author, and a bill's number keeps its A" {
  expect filed([
    cbo_report("An Update"),
    sample_with(:bill, [(:number, "A 12"), (:legislature, "220th Leg.")]),
    cbo_report("The Budget Outlook"),
    cbo_report("Water", [(:body, "The Brookings Institution")]),
    sample_with(:article, [(:title, "50 States"), (:journal, "Governing"), (:year, "2023")]),
    cbo_report("Monthly Review"),
  ])
    == [
      "“50 States.” Governing (2023).",
      "A 12, 220th Leg. (as introduced, 2023).",
      "The Brookings Institution. Water. 2023.",
      "CBO. The Budget Outlook. 2023.",
      "CBO. Monthly Review. 2023.",
      "CBO. An Update. 2023.",
    ]
}

const openings = ["_", "The _", "a _", "AN _", `"The _"`, "(A _)"]

const title_patterns = [
  `{title}.`,
  `†"{title}." {year}.`,
  `{year}. *{title}*.`,
  `{year}, "{short_title}."`,
  `{url}. In {title}.`,
  `The {year} <{url} {title}>.`,
]

test "a title is filed without its one opening article, wherever it stands" (
  kind: Kind,
  pattern: Filed,
  choices: [Filed; 3],
) {
  var house = Style.standard(), titles: List<Text> = ["The A Team"]
  house.set(:named(kind, :bibliography), title_patterns[pattern])
  for at, word in ["Answers", "Budget", "Theory"] {
    titles.push(openings[choices[at]].replace("_", word))
  }

  sources = titles.map(title => sample_with(kind, [(:title, title), (:short_title, title)]))
  entries = filed(sources, house)
  for at, word in ["Team", "Answers", "Budget", "Theory"] { expect entries[at].contains(word) }
}

test "a bill is filed under the whole of its number, wherever it stands" {
  var house = Style.standard()
  house.set(
    :named(:bill, :bibliography),
    each(
      `{title}. {number}.`,
      `(*{number}*).`,
      `§ {number}.`,
      `<{url} {number}>.`,
      `{year}, {number}.`,
    ),
  )
  numbers = ["12", "A 9", "A. 10", "A 11", "AB 1", "AN 2", "B 1"]
  entries = filed(numbers.map(number => sample_with(:bill, [(:number, number)])), house)
  for at, number in numbers { expect entries[at].contains(number) }
}

test "an article still counts in a name that isn't first, and where nothing else differs" {
  expect filed(["The Budget", "Budget", "A Budget"].map(title => cbo_report(title)))
    == ["CBO. A Budget. 2023.", "CBO. Budget. 2023.", "CBO. The Budget. 2023."]
  expect filed(["The Atlantic", "Governing"].map(journal => sample_with(:article, [
    (:title, "Water"),
    (:journal, journal),
  ]))) == ["“Water.” Governing (2021).", "“Water.” The Atlantic (2021)."]
}
