import ./helpers { cbo_report, cite, memo_of, sample_with }
import ./samples
import ./source { Kind }

fn texts(memo: Memo, form: Form, pages: Str = "") -> List<Text> {
  write_all(memo).map(citations => citations.lines[Use { form, pages }].plain())
}

fn shorts(kind: Kind, changes: [List<(Field, Str)>]) -> List<Text> {
  texts(memo_of(changes.map(details => sample_with(kind, details))), :short)
}

test "sources that can't be confused get nothing extra" {
  expect shorts(:bill, [[(:number, "H.R. 1")], [(:number, "S. 1")]]) == ["H.R. 1.", "S. 1."]
}

test "bills with one number are told apart by legislature, and then by version" {
  expect shorts(:bill, [[], [(:version, "enrolled")], [(:legislature, "117th Cong.")]]) == [
    "H.R. 1234 (118th Cong., as introduced).",
    "H.R. 1234 (118th Cong., enrolled).",
    "H.R. 1234 (117th Cong.).",
  ]
}

test "versions are named even if their numbers were typed differently, or only one has a title" {
  expect shorts(:bill, [[], [(:version, "enrolled"), (:number, "HR1234"), (:title, "Water Act")]])
    == ["H.R. 1234 (as introduced).", "Water Act, HR1234 (enrolled)."]
}

test "one title in two years is told apart by the year" {
  expect shorts(:report, [[(:title, "Outlook")], [(:title, "OUTLOOK"), (:year, "n.d.")]])
    == ["Budget Office, Outlook (2022).", "Budget Office, OUTLOOK (n.d.)."]
}

test "titles that shorten to the same words are written out" {
  expect shorts(:article, [[(:title, "Water: Law")], [(:title, "Water: Policy")]])
    == ["“Water: Law.”", "“Water: Policy.”"]
}

test "authors with one surname get their first names" {
  expect shorts(:article, [
    [(:title, "Water"), (:authors, "Lee, Min")],
    [(:title, "Water"), (:authors, "Lee, Jo")],
  ]) == ["Min Lee, “Water.”", "Jo Lee, “Water.”"]
}

test "statements at one hearing are told apart by their witnesses" {
  expect shorts(:hearing, [[(:witness, "Ana Ruiz")], []])
    == ["Drought in the West (hearing) (statement of Ana Ruiz).", "Drought in the West (hearing)."]
}

test "two sources that differ in one detail both show it, unless it's the URL" {
  kind = each(Kind.all)
  for field in kind.fields().filter(field => field is not :short_title | :url) {
    pair = ["1998", "1999"].map(value => {
      var entered = samples.complete(kind)
      entered.set(field, value)
      entered
    })

    cited = texts(memo_of(pair), :short)
    expect cited[0].contains("1998") and cited[1].contains("1999")
  }
}

test "if nothing else differs, letters follow the year in every form" {
  memo =
    memo_of(["a.gov", "b.gov"].map(url => sample_with(:report, [(:title, "Outlook"), (:url, url)])))
  expect texts(memo, :short)
    == ["Budget Office, Outlook (2022a).", "Budget Office, Outlook (2022b)."]
  expect texts(memo, :full)[1] == "Budget Office, Outlook (2022b), b.gov."
  expect texts(memo, :bibliography)[1] == "Budget Office. Outlook. 2022b. b.gov."
}

test "a page can't make one source read like another" {
  reports = ["Budget", "Budget, 2024"].map(title => sample_with(:report, [(:title, title)]))
  written = write_all(memo_of(reports, [[cite(0, "2024")]]))
  expect written[0].lines[Use { form: :short, pages: "2024" }].plain()
    == "Budget Office, Budget (2022a), 2024."
  expect written[1].lines[Use { form: :short }].plain() == "Budget Office, Budget, 2024 (2022b)."
}

test "letters run through the whole of a group, even if some of it is more alike than the rest" {
  expect shorts(:report, [
    [(:url, "a.gov")],
    [(:number, "R1")],
    [(:url, "a.gov/")],
    [(:body, "Budget-Office")],
    [],
  ]).map(text => "{text.cut('(').1 else ""}")
    == ["2022a).", "R1).", "2022b).", "2022c).", "2022d)."]
}

type Choice = Int where 0 <= it < 4
const close_values = ["Water", "water!", "Wáter: Law", "Water (2020)"]

test "short citations never read alike, even in a style that shows very little" (
  entries: List<(Kind, List<(Field, Choice)>)>,
) {
  var memo = Memo.new()
  for kind in Kind.all {
    memo.style.set(:named(kind, :short), `{short_title}, {pages}.`)
  }

  for (kind, changes) in entries {
    var entered = sample_with(kind, [(:title, "Water"), (:year, "2020")])
    for (field, choice) in changes {
      if kind.fields().has(field) {
        entered.set(field, if field is :year { "202{choice}" } else { close_values[choice] })
      }
    }

    memo.add_source(entered) catch :duplicate_of(_) {}
  }

  expect Set.of(texts(memo, :short).map(text => reading(text))).size == memo.sources.size
}

// The test above relies on this function, so it has examples of its own.
test reading {
  "Wáter: LAW!" => "waterlaw"
  "H.R. 1, 2"   => "hr1 2"
  "H. R. 12"    => "hr12"
}

const numbers = ["H.R. 1", "HR1", "H.R. 2", "S. 1"]
const legislatures = ["117th Cong.", "117th", "118th Cong.", "The 118th Congress (2023-2024)"]
const versions = ["introduced", "reported", "engrossed", "enrolled"]
const bill_titles = ["", "Water Act", "Water Act: Repeal", "Rivers Act"]

data Bill { number: Choice, legislature: Choice, version: Choice, title: Choice }

fn Bill.source(self) -> Source {
  sample_with(:bill, [
    (:number, numbers[@number]),
    (:legislature, legislatures[@legislature]),
    (:version, versions[@version]),
    (:title, bill_titles[@title]),
  ])
}

// The first two numbers are one, typed in two ways, and so is each pair of legislatures.
fn Bill.shares_number_with(self, other: Bill) -> Bool {
  max(other.number, 1) == max(@number, 1) and other.legislature / 2 == @legislature / 2
}

test "every citation of a bill names its version if the memo has another" (
  bills: [Bill; 5],
  has_bare_style: Bool,
) {
  var memo = Memo.new(), entered = List<Bill>()
  if has_bare_style {
    for form in [Form.full, :short] { memo.style.set(:named(:bill, form), `{title}, {pages}.`) }
    memo.style.set(:named(:bill, :bibliography), `{title}.`)
  }

  for bill in bills {
    memo.add_source(bill.source()) catch :duplicate_of(_) { continue }
    entered.push(bill)
  }

  for index, citations in write_all(memo) {
    bill = entered[index]
    has_other_version =
      entered.any(other => bill.shares_number_with(other) and other.version != bill.version)
    for _, line in citations.lines {
      expect line.plain().contains(versions[bill.version]) or not has_other_version
    }
  }
}

test "a detail that tells a bill from another bill doesn't stand in for its version" {
  var memo = memo_of([
    sample_with(:bill, [(:number, "S. 1"), (:title, "Water Act")]),
    sample_with(:bill, [(:title, "Water Act")]),
    sample_with(:bill, [(:version, "enrolled")]),
  ])
  memo.style.set(:named(:bill, :short), `{title}, {pages}.`)
  expect texts(memo, :short)
    == ["Water Act (S. 1).", "Water Act (H.R. 1234, as introduced).", "H.R. 1234 (enrolled)."]
}

test "versions are named even if their legislature was typed in two ways" {
  expect shorts(:bill, [[], [(:version, "enrolled"), (:legislature, "118th Congress (2023-2024)")]])
    == [
      "H.R. 1234 (118th Cong., as introduced).",
      "H.R. 1234 (118th Congress (2023-2024), enrolled).",
    ]
}

test "versions are named even if the bill reads like a source of another type" {
  var memo = memo_of([
    sample_with(:bill, [(:title, "Water Act")]),
    sample_with(:bill, [(:title, "Water Act"), (:version, "enrolled"), (:year, "2024")]),
    sample_with(:report, [(:title, "Water Act")]),
  ])
  for kind in [Kind.bill, :report] { memo.style.set(:named(kind, :short), `{title}, {pages}.`) }
  expect texts(memo, :short)
    == ["Water Act (2023, as introduced).", "Water Act (2024, enrolled).", "Water Act (2022)."]
}

test "one title in two years gets the year, even if one of them also reads like a third source" {
  expect shorts(:report, [
    [(:title, "Water: Policy")],
    [(:title, "Water: Law"), (:year, "2020")],
    [(:title, "Water: Law"), (:short_title, "Law")],
  ])
    == [
      "Budget Office, Water: Policy.",
      "Budget Office, Water: Law (2020).",
      "Budget Office, Water: Law (2022).",
    ]
}

test "sources that differ only in punctuation still get citations that a reader can tell apart" {
  expect shorts(:bill, [[(:version, "draft A.B")], [(:version, "draft AB")]])
    == ["H.R. 1234 (2023a).", "H.R. 1234 (2023b)."]
}

fn house_bill(version: Str, session: Str = "") -> Source {
  sample_with(:bill, [(:number, "H.R. 1"), (:session, session), (:version, version)])
}

test "angle brackets keep an added version from coming between the pages and their label" {
  var memo =
    memo_of([house_bill("introduced"), house_bill("enrolled")], [[cite(0, "2")], [cite(1, "2")]])
  memo.style.set(:named(:bill, :short), `{number}, <*§* {pages}>.`)
  expect texts(memo, :short, "2")[0] == "H.R. 1 (introduced), § 2."
}

fn senate_bill(session: Str, version: Str, legislature: Str = "88th Leg.") -> Source {
  sample_with(:bill, [
    (:number, "S.B. 4"),
    (:legislature, legislature),
    (:session, session),
    (:version, version),
  ])
}

test "bills from different sessions name them, ahead of their versions" {
  bills = [
    senate_bill("Reg. Sess.", "as introduced"),
    senate_bill("Reg. Sess.", "enrolled"),
    senate_bill("4th Spec. Sess.", "enrolled"),
  ]
  written = write_all(memo_of(bills, [[cite(0, "§ 2")], [cite(1, "§ 2")], [cite(2, "§ 2")]]))
  expect written.map(citations => citations.lines[Use { form: :short, pages: "§ 2" }].plain()) == [
    "S.B. 4 (Reg. Sess., as introduced), § 2.",
    "S.B. 4 (Reg. Sess., enrolled), § 2.",
    "S.B. 4 (4th Spec. Sess., enrolled), § 2.",
  ]
}

test "a blank session isn't a different session" {
  expect shorts(:bill, [
    [(:number, "H.R. 1"), (:session, "1st Sess.")],
    [(:number, "H.R. 1"), (:version, "enrolled")],
  ]) == ["H.R. 1 (as introduced).", "H.R. 1 (enrolled)."]
}

test "two spellings of a session count as two sessions" {
  memo = memo_of(
    [house_bill("introduced", "1st Sess."), house_bill("enrolled", "1st Session")],
    [[cite(0, "4")], [cite(1, "4")]],
  )
  expect texts(memo, :short, "4")
    == ["H.R. 1 (1st Sess., introduced), 4.", "H.R. 1 (1st Session, enrolled), 4."]
}

const sessions = ["", "Reg. Sess.", "reg sess", "1st Spec. Sess."]

test "sessions are named wherever two are given, between the legislature and the version" (
  bills: [(Bill, Choice); 5],
) {
  var memo = Memo.new(), entered = List<(Bill, Choice)>()
  memo.style.set(:named(:bill, :full), `{title}, {pages}.`)
  memo.style.set(:named(:bill, :bibliography), `{year}.`)
  for (bill, session) in bills {
    var source = bill.source()
    source.set(:session, sessions[session])
    memo.add_source(source) catch :duplicate_of(_) { continue }
    entered.push((bill, session))
  }

  for index, citations in write_all(memo) {
    (bill, session) = entered[index]
    given = entered.filter(((other, _)) => bill.shares_number_with(other)).map(pair => pair.1)
    has_two_sessions = given.has(3) and (given.has(1) or given.has(2))
    details = [legislatures[bill.legislature], sessions[session], versions[bill.version]]
    for _, line in citations.lines {
      text = line.plain()
      expect text.contains(sessions[session]) or not has_two_sessions
      places = details.filter(detail => detail != "").filter_map(detail => text.find_bytes(detail))
      expect places.is_sorted()
    }
  }
}

test "a session needs no year beside it, and a bill that has none doesn't hide the others'" {
  regular = [(Field.session, "Reg. Sess.")]
  expect shorts(:bill, [regular, [(:session, "Spec. Sess."), (:year, "2024")]])
    == ["H.R. 1234 (Reg. Sess.).", "H.R. 1234 (Spec. Sess.)."]
  expect shorts(:bill, [
    regular,
    [(:session, "Spec. Sess."), (:version, "enrolled")],
    [(:version, "engrossed")],
  ])
    == [
      "H.R. 1234 (Reg. Sess., as introduced).",
      "H.R. 1234 (Spec. Sess., enrolled).",
      "H.R. 1234 (engrossed).",
    ]
}

test "the sessions of two legislatures aren't named" {
  (one, other) = each(("87th Leg.", "88th Leg."), ("Tex. Leg.", "Utah Leg."))
  bills = [
    senate_bill("Reg. Sess.", "enrolled", one),
    senate_bill("Spec. Sess.", "enrolled", other),
  ]
  expect texts(memo_of(bills), :short) == ["S.B. 4 ({one}).", "S.B. 4 ({other})."]
}

// The short citation of this source at page 4, in a memo that cites no other.
fn short_of(index: Size, sources: [Source]) -> Text {
  write_all(memo_of(sources, [[cite(index, "4")]]))[index].lines[Use { form: :short, pages: "4" }]
    .plain()
}

test "a made-up short title gives way if another title begins with it, and nothing else differs" {
  start = "Federal Support for Water Infrastructure"
  rural = "{start} in Rural Areas"
  (other, expected) = each(
    (cbo_report(start), "CBO, {rural}, 4."),
    (cbo_report(start, [(:body, "GAO")]), "CBO, Federal Support for Water, 4."),
    (cbo_report("Federal Support for Watersheds"), "CBO, Federal Support for Water, 4."),
    (cbo_report(rural, [(:year, "2024")]), "CBO, Federal Support for Water (2023), 4."),
  )
  expect short_of(0, [cbo_report(rural), other]) == expected
  expect short_of(1, [cbo_report(rural), cbo_report(start)]) == "CBO, {start}, 4."
}

test "a typed short title gives way too, for as long as the other source is there" {
  reports = [
    cbo_report("Water Policy", [(:short_title, "Water")]),
    cbo_report("The Water Quality Gap"),
  ]
  expect short_of(0, reports) == "CBO, Water Policy, 4."
  expect short_of(1, reports) == "CBO, Water Quality Gap, 4."
  expect short_of(0, reports[..1]) == "CBO, Water, 4."
}

const water_policy = cbo_report("Water Policy", [(:short_title, "Water")])

test "a detail tells a short title from another's title only if it's printed, and differs" {
  later = [(Field.year, "2024")]
  quality = [cbo_report("Water Quality"), cbo_report("Water Quality", later)]
  expect short_of(0, [water_policy] + quality) == "CBO, Water Policy, 4."

  reports = [
    water_policy,
    cbo_report("Water Policy", later + [(:short_title, "Water")]),
    quality[0],
  ]
  expect short_of(0, reports) == "CBO, Water Policy (2023), 4."
  expect short_of(1, reports) == "CBO, Water (2024), 4."

  signed = cbo_report("Water Quality", [(:authors, "Lee, Min")])
  expect short_of(0, [water_policy, signed]) == "CBO, Water, 4."
}

test "a short title can be taken for the title of any type of source, however that's cited" {
  article = sample_with(:article, [(:authors, "CBO"), (:title, "Water...and More")])
  var memo = memo_of([water_policy, article])
  memo.style.set(:named(:article, :short), `{surnames}, "{title}," {pages}.`)
  expect texts(memo, :short)[0] == "CBO, Water Policy."
}

test "a title isn't added to a citation that doesn't rely on a short one" {
  (short, expected) = each(
    (`{body} ({year}), {pages}.`, "CBO (2023)."),
    (`{title} [{short_title}], {pages}.`, "Water Policy [Water]."),
  )
  var memo = memo_of([water_policy, cbo_report("Water Quality", [(:year, "2024")])])
  memo.style.set(:named(:report, :short), short)
  expect texts(memo, :short)[0] == expected
}

test "sources that read alike once a title is written out get a detail too" {
  var memo = memo_of([
    cbo_report("Water Policy", [(:authors, "Lee, Min"), (:short_title, "Water")]),
    cbo_report("Water Policy", [(:authors, "Roy, Dev")]),
  ])
  memo.style.set(:named(:report, :short), `{short_title}, {pages}.`)
  expect texts(memo, :short) == ["Water Policy (Min Lee).", "Water Policy (Dev Roy)."]
}

test "a title that has only lost its article is whole, and a bill with no title keeps its name" {
  reports = ["The A Team", "The A Team Returns: Again", "The A Team Returns Home"]
  expect texts(memo_of(reports.map(title => cbo_report(title))), :short)
    == ["CBO, A Team.", "CBO, The A Team Returns: Again.", "CBO, A Team Returns Home."]

  var memo = memo_of([
    sample_with(:bill, [(:short_title, "Water")]),
    sample_with(:bill, [(:number, "S. 1"), (:title, "Water Act")]),
  ])
  memo.style.set(:named(:bill, :short), `{short_title}, {pages}.`)
  expect texts(memo, :short) == ["Water.", "Water Act."]
}

type Bit = Int where 0 <= it < 2

// A report whose title is some words, which stay the same words however they're `spelled`. Its
// short title is the first few.
data Titled {
  words: [Bit; 3],
  size: Choice,
  kept: Bit,
  is_typed: Bool,
  spelled: Choice,
  body: Choice,
  year: Bit,
}

fn Titled.whole(self) -> List<Text> {
  @words[..max(@size, 1)].map(word => if word == 0 { "us" } else { "use" })
}

fn Titled.short(self) -> List<Text> { @whole().first_items(@kept + 1) }

fn Titled.issuer(self) -> Str {
  if @body == 0 { "GAO" } else { "CBO" }
}

fn Titled.spell(self, words: [Text]) -> Text {
  match @spelled {
    0 => words.join(" ")
    1 => "The {words.join("-").replace("u", "Ú")}"
    2 => words.join(", ").replace("us", "U.S")
    else => "An {words.join(" & ").upper_ascii()}"
  }
}

fn Titled.source(self) -> Source {
  (short, rest) = (@spell(@short()), @whole()[@short().size..].join(" "))
  details = [(Field.body, @issuer()), (Field.year, ["2023", "2024"][@year])]
  if not @is_typed { return cbo_report("{short}: {rest}", details) }
  cbo_report(@spell(@whole()), details + [(:short_title, @short().join(" ")[..])])
}

test "a shortened title fits no other source, and one that couldn't is left short" (
  drawn: [Titled; 5],
  always_has_year: Bool,
) {
  var reports = copy drawn[..0]
  for next in drawn {
    identity = (next.whole(), next.issuer(), next.year)
    if reports.all(seen => (seen.whole(), seen.issuer(), seen.year) != identity) {
      reports.push(next)
    }
  }

  var memo = memo_of(reports.map(report => report.source()))
  if always_has_year {
    memo.style.set(:named(:report, :short), `{body}, *{short_title}* ({year}), {pages}.`)
  }

  for index, text in texts(memo, :short) {
    own = reports[index]
    if own.short() == own.whole() { continue }
    rivals = reports.filter(other => {
      other != own
        and other.issuer() == own.issuer()
        and other.whole().first_items(own.short().size) == own.short()
    })

    if text.contains(memo.sources[index].get(:title)) {
      expect not rivals.is_empty()
    } else {
      expect rivals.all(other => text.contains("(202") and other.year != own.year)
    }
  }
}
