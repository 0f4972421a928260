import ./helpers { cbo_report, cite, memo_of, sample_with }
import ./samples
import ./source { Kind }

// This form of each source. The memo has to cite them all at any `pages` that are given.
pub fn texts(memo: Memo, form: Form, pages: Str = "") -> List<Text> {
  write_all(memo).map(citations => citations.lines[Use { form, pages }].plain())
}

// The short citations of some samples of one type, each with its own changes.
pub fn shorts(kind: Kind, changes: [List<(Field, Str)>]) -> List<Text> {
  texts(memo_of(changes.map(details => sample_with(kind, details))), :short)
}

test "sources that can't be confused get nothing extra" {
  expect shorts(:bill, [[(:number, "H.R. 1")], [(:number, "S. 1")]]) == ["H.R. 1.", "S. 1."]
}

test "one title in two years is told apart by the year" {
  expect shorts(:report, [[(:title, "Outlook")], [(:title, "OUTLOOK"), (:year, "n.d.")]])
    == ["Budget Office, Outlook (2022).", "Budget Office, OUTLOOK (n.d.)."]
}

test "titles that shorten to the same words are written out" {
  expect shorts(:article, [[(:title, "Water: Law")], [(:title, "Water: Policy")]])
    == ["“Water: Law.”", "“Water: Policy.”"]
}

test "authors with one surname get their first names" {
  expect shorts(:article, [
    [(:title, "Water"), (:authors, "Lee, Min")],
    [(:title, "Water"), (:authors, "Lee, Jo")],
  ]) == ["Min Lee, “Water.”", "Jo Lee, “Water.”"]
}

test "statements at one hearing are told apart by their witnesses" {
  expect shorts(:hearing, [[(:witness, "Ana Ruiz")], []])
    == ["Drought in the West (hearing) (statement of Ana Ruiz).", "Drought in the West (hearing)."]
}

test "two sources that differ in one detail both show it, unless it's the URL" {
  kind = each(Kind.all)
  for field in kind.fields().filter(field => field is not :short_title | :url) {
    pair = ["1998", "1999"].map(value => {
      var entered = samples.complete(kind)
      entered.set(field, value)
      entered
    })

    cited = texts(memo_of(pair), :short)
    expect cited[0].contains("1998") and cited[1].contains("1999")
  }
}

test "if nothing else differs, letters follow the year in every form" {
  memo =
    memo_of(["a.gov", "b.gov"].map(url => sample_with(:report, [(:title, "Outlook"), (:url, url)])))
  expect texts(memo, :short)
    == ["Budget Office, Outlook (2022a).", "Budget Office, Outlook (2022b)."]
  expect texts(memo, :full)[1] == "Budget Office, Outlook (2022b), b.gov."
  expect texts(memo, :bibliography)[1] == "Budget Office. Outlook. 2022b. b.gov."
}

test "a page can't make one source read like another" {
  reports = ["Budget", "Budget, 2024"].map(title => sample_with(:report, [(:title, title)]))
  written = write_all(memo_of(reports, [[cite(0, "2024")]]))
  expect written[0].lines[Use { form: :short, pages: "2024" }].plain()
    == "Budget Office, Budget (2022a), 2024."
  expect written[1].lines[Use { form: :short }].plain() == "Budget Office, Budget, 2024 (2022b)."
}

test "letters run through the whole of a group, even if some of it is more alike than the rest" {
  expect shorts(:report, [
    [(:url, "a.gov")],
    [(:number, "R1")],
    [(:url, "a.gov/")],
    [(:body, "Budget-Office")],
    [],
  ]).map(text => "{text.cut('(').1 else ""}")
    == ["2022a).", "R1).", "2022b).", "2022c).", "2022d)."]
}

type Choice = Int where 0 <= it < 4
const close_values = ["Water", "water!", "Wáter: Law", "Water (2020)"]

test "short citations never read alike, even in a style that shows very little" (
  entries: List<(Kind, List<(Field, Choice)>)>,
) {
  var memo = Memo.new()
  for kind in Kind.all {
    memo.style.set(:named(kind, :short), `{short_title}, {pages}.`)
  }

  for (kind, changes) in entries {
    var entered = sample_with(kind, [(:title, "Water"), (:year, "2020")])
    for (field, choice) in changes {
      if kind.fields().has(field) {
        entered.set(field, if field is :year { "202{choice}" } else { close_values[choice] })
      }
    }

    memo.add_source(entered) catch :duplicate_of(_) {}
  }

  expect Set.of(texts(memo, :short).map(text => reading(text))).size == memo.sources.size
}

test "one title in two years gets the year, even if one of them also reads like a third source" {
  expect shorts(:report, [
    [(:title, "Water: Policy")],
    [(:title, "Water: Law"), (:year, "2020")],
    [(:title, "Water: Law"), (:short_title, "Law")],
  ])
    == [
      "Budget Office, Water: Policy.",
      "Budget Office, Water: Law (2020).",
      "Budget Office, Water: Law (2022).",
    ]
}

test "sources that differ only in punctuation still get citations that a reader can tell apart" {
  expect shorts(:bill, [[(:version, "draft A.B")], [(:version, "draft AB")]])
    == ["H.R. 1234 (2023a).", "H.R. 1234 (2023b)."]
}

// The short citation of this source at page 4, in a memo that cites no other.
fn short_of(index: Size, sources: [Source]) -> Text {
  write_all(memo_of(sources, [[cite(index, "4")]]))[index].lines[Use { form: :short, pages: "4" }]
    .plain()
}

test "a made-up short title gives way if another title begins with it, and nothing else differs" {
  start = "Federal Support for Water Infrastructure"
  rural = "{start} in Rural Areas"
  (other, expected) = each(
    (cbo_report(start), "CBO, {rural}, 4."),
    (cbo_report(start, [(:body, "GAO")]), "CBO, Federal Support for Water, 4."),
    (cbo_report("Federal Support for Watersheds"), "CBO, Federal Support for Water, 4."),
    (cbo_report(rural, [(:year, "2024")]), "CBO, Federal Support for Water (2023), 4."),
  )
  expect short_of(0, [cbo_report(rural), other]) == expected
  expect short_of(1, [cbo_report(rural), cbo_report(start)]) == "CBO, {start}, 4."
}

test "a typed short title gives way too, for as long as the other source is there" {
  reports = [
    cbo_report("Water Policy", [(:short_title, "Water")]),
    cbo_report("The Water Quality Gap"),
  ]
  expect short_of(0, reports) == "CBO, Water Policy, 4."
  expect short_of(1, reports) == "CBO, Water Quality Gap, 4."
  expect short_of(0, reports[..1]) == "CBO, Water, 4."
}

const water_policy = cbo_report("Water Policy", [(:short_title, "Water")])

test "a detail tells a short title from another's title only if it's printed, and differs" {
  later = [(Field.year, "2024")]
  quality = [cbo_report("Water Quality"), cbo_report("Water Quality", later)]
  expect short_of(0, [water_policy] + quality) == "CBO, Water Policy, 4."

  reports = [
    water_policy,
    cbo_report("Water Policy", later + [(:short_title, "Water")]),
    quality[0],
  ]
  expect short_of(0, reports) == "CBO, Water Policy (2023), 4."
  expect short_of(1, reports) == "CBO, Water (2024), 4."

  signed = cbo_report("Water Quality", [(:authors, "Lee, Min")])
  expect short_of(0, [water_policy, signed]) == "CBO, Water, 4."
}

test "a short title can be taken for the title of any type of source, however that's cited" {
  article = sample_with(:article, [(:authors, "CBO"), (:title, "Water...and More")])
  var memo = memo_of([water_policy, article])
  memo.style.set(:named(:article, :short), `{surnames}, "{title}," {pages}.`)
  expect texts(memo, :short)[0] == "CBO, Water Policy."
}

test "a title isn't added to a citation that doesn't rely on a short one" {
  (short, expected) = each(
    (`{body} ({year}), {pages}.`, "CBO (2023)."),
    (`{title} [{short_title}], {pages}.`, "Water Policy [Water]."),
  )
  var memo = memo_of([water_policy, cbo_report("Water Quality", [(:year, "2024")])])
  memo.style.set(:named(:report, :short), short)
  expect texts(memo, :short)[0] == expected
}

test "sources that read alike once a title is written out get a detail too" {
  var memo = memo_of([
    cbo_report("Water Policy", [(:authors, "Lee, Min"), (:short_title, "Water")]),
    cbo_report("Water Policy", [(:authors, "Roy, Dev")]),
  ])
  memo.style.set(:named(:report, :short), `{short_title}, {pages}.`)
  expect texts(memo, :short) == ["Water Policy (Min Lee).", "Water Policy (Dev Roy)."]
}

test "a title that has only lost its article is whole, and a bill with no title keeps its name" {
  reports = ["The A Team", "The A Team Returns: Again", "The A Team Returns Home"]
  expect texts(memo_of(reports.map(title => cbo_report(title))), :short)
    == ["CBO, A Team.", "CBO, The A Team Returns: Again.", "CBO, A Team Returns Home."]

  var memo = memo_of([
    sample_with(:bill, [(:short_title, "Water")]),
    sample_with(:bill, [(:number, "S. 1"), (:title, "Water Act")]),
  ])
  memo.style.set(:named(:bill, :short), `{short_title}, {pages}.`)
  expect texts(memo, :short) == ["Water.", "Water Act."]
}

type Bit = Int where 0 <= it < 2

// A report whose title is some words, which stay the same words however they're `spelled`. Its
// short title is the first few.
data Titled {
  words: [Bit; 3],
  size: Choice,
  kept: Bit,
  is_typed: Bool,
  spelled: Choice,
  body: Choice,
  year: Bit,
}

fn Titled.whole(self) -> List<Text> {
  @words[..max(@size, 1)].map(word => if word == 0 { "us" } else { "use" })
}

fn Titled.short(self) -> List<Text> { @whole().first_items(@kept + 1) }

fn Titled.issuer(self) -> Str {
  if @body == 0 { "GAO" } else { "CBO" }
}

fn Titled.spell(self, words: [Text]) -> Text {
  match @spelled {
    0 => words.join(" ")
    1 => "The {words.join("-").replace("u", "Ú")}"
    2 => words.join(", ").replace("us", "U.S")
    else => "An {words.join(" & ").upper_ascii()}"
  }
}

fn Titled.source(self) -> Source {
  (short, rest) = (@spell(@short()), @whole()[@short().size..].join(" "))
  details = [(Field.body, @issuer()), (Field.year, ["2023", "2024"][@year])]
  if not @is_typed { return cbo_report("{short}: {rest}", details) }
  cbo_report(@spell(@whole()), details + [(:short_title, @short().join(" ")[..])])
}

test "a shortened title fits no other source, and one that couldn't is left short" (
  drawn: [Titled; 5],
  always_has_year: Bool,
) {
  var reports = copy drawn[..0]
  for next in drawn {
    identity = (next.whole(), next.issuer(), next.year)
    if reports.all(seen => (seen.whole(), seen.issuer(), seen.year) != identity) {
      reports.push(next)
    }
  }

  var memo = memo_of(reports.map(report => report.source()))
  if always_has_year {
    memo.style.set(:named(:report, :short), `{body}, *{short_title}* ({year}), {pages}.`)
  }

  for index, text in texts(memo, :short) {
    own = reports[index]
    if own.short() == own.whole() { continue }
    rivals = reports.filter(other => {
      other != own
        and other.issuer() == own.issuer()
        and other.whole().first_items(own.short().size) == own.short()
    })

    if text.contains(memo.sources[index].get(:title)) {
      expect not rivals.is_empty()
    } else {
      expect rivals.all(other => text.contains("(202") and other.year != own.year)
    }
  }
}
