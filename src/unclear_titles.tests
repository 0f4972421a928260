import ./distinguish { Use, texts, write_all }
import ./helpers { cbo_report, cite, memo_of, sample_with }

// The short citation of this source at page 4, in a memo that cites no other.
fn short_of(index: Size, sources: [Source]) -> Text {
  write_all(memo_of(sources, [[cite(index, "4")]]))[index].lines[Use { form: :short, pages: "4" }]
    .plain()
}

test "a made-up short title gives way if another title begins with it, and nothing else differs" {
  start = "Federal Support for Water Infrastructure"
  rural = "{start} in Rural Areas"
  (other, expected) = each(
    (cbo_report(start), "CBO, {rural}, 4."),
    (cbo_report(start, [(:body, "GAO")]), "CBO, Federal Support for Water, 4."),
    (cbo_report("Federal Support for Watersheds"), "CBO, Federal Support for Water, 4."),
    (cbo_report(rural, [(:year, "2024")]), "CBO, Federal Support for Water (2023), 4."),
  )
  expect short_of(0, [cbo_report(rural), other]) == expected
  expect short_of(1, [cbo_report(rural), cbo_report(start)]) == "CBO, {start}, 4."
}

test "a typed short title gives way too, for as long as the other source is there" {
  reports = [
    cbo_report("Water Policy", [(:short_title, "Water")]),
    cbo_report("The Water Quality Gap"),
  ]
  expect short_of(0, reports) == "CBO, Water Policy, 4."
  expect short_of(1, reports) == "CBO, Water Quality Gap, 4."
  expect short_of(0, reports[..1]) == "CBO, Water, 4."
}

const water_policy = cbo_report("Water Policy", [(:short_title, "Water")])

test "a detail tells a short title from another's title only if it's printed, and differs" {
  later = [(Field.year, "2024")]
  quality = [cbo_report("Water Quality"), cbo_report("Water Quality", later)]
  expect short_of(0, [water_policy] + quality) == "CBO, Water Policy, 4."

  reports = [
    water_policy,
    cbo_report("Water Policy", later + [(:short_title, "Water")]),
    quality[0],
  ]
  expect short_of(0, reports) == "CBO, Water Policy (2023), 4."
  expect short_of(1, reports) == "CBO, Water (2024), 4."

  signed = cbo_report("Water Quality", [(:authors, "Lee, Min")])
  expect short_of(0, [water_policy, signed]) == "CBO, Water, 4."
}

test "a short title can be taken for the title of any type of source, however that's cited" {
  article = sample_with(:article, [(:authors, "CBO"), (:title, "Water...and More")])
  var memo = memo_of([water_policy, article])
  memo.style.set(:named(:article, :short), `{surnames}, "{title}," {pages}.`)
  expect texts(memo, :short)[0] == "CBO, Water Policy."
}

test "a title isn't added to a citation that doesn't rely on a short one" {
  (short, expected) = each(
    (`{body} ({year}), {pages}.`, "CBO (2023)."),
    (`{title} [{short_title}], {pages}.`, "Water Policy [Water]."),
  )
  var memo = memo_of([water_policy, cbo_report("Water Quality", [(:year, "2024")])])
  memo.style.set(:named(:report, :short), short)
  expect texts(memo, :short)[0] == expected
}

test "sources that read alike once a title is written out get a detail too" {
  var memo = memo_of([
    cbo_report("Water Policy", [(:authors, "Lee, Min"), (:short_title, "Water")]),
    cbo_report("Water Policy", [(:authors, "Roy, Dev")]),
  ])
  memo.style.set(:named(:report, :short), `{short_title}, {pages}.`)
  expect texts(memo, :short) == ["Water Policy (Min Lee).", "Water Policy (Dev Roy)."]
}

test "a title that has only lost its article is whole, and a bill with no title keeps its name" {
  reports = ["The A Team", "The A Team Returns: Again", "The A Team Returns Home"]
  expect texts(memo_of(reports.map(title => cbo_report(title))), :short)
    == ["CBO, A Team.", "CBO, The A Team Returns: Again.", "CBO, A Team Returns Home."]

  var memo = memo_of([
    sample_with(:bill, [(:short_title, "Water")]),
    sample_with(:bill, [(:number, "S. 1"), (:title, "Water Act")]),
  ])
  memo.style.set(:named(:bill, :short), `{short_title}, {pages}.`)
  expect texts(memo, :short) == ["Water.", "Water Act."]
}

type Choice = Int where 0 <= it < 4
type Bit = Int where 0 <= it < 2

// A report whose title is some words, which stay the same words however they're `spelled`. Its
// short title is the first few.
data Titled {
  words: [Bit; 3],
  size: Choice,
  kept: Bit,
  is_typed: Bool,
  spelled: Choice,
  body: Choice,
  year: Bit,
}

fn Titled.whole(self) -> List<Text> {
  @words[..max(@size, 1)].map(word => if word == 0 { "us" } else { "use" })
}

fn Titled.short(self) -> List<Text> { @whole().first_items(@kept + 1) }

fn Titled.issuer(self) -> Str {
  if @body == 0 { "GAO" } else { "CBO" }
}

fn Titled.spell(self, words: [Text]) -> Text {
  match @spelled {
    0 => words.join(" ")
    1 => "The {words.join("-").replace("u", "Ú")}"
    2 => words.join(", ").replace("us", "U.S")
    else => "An {words.join(" & ").upper_ascii()}"
  }
}

fn Titled.source(self) -> Source {
  (short, rest) = (@spell(@short()), @whole()[@short().size..].join(" "))
  details = [(Field.body, @issuer()), (Field.year, ["2023", "2024"][@year])]
  if not @is_typed { return cbo_report("{short}: {rest}", details) }
  cbo_report(@spell(@whole()), details + [(:short_title, @short().join(" ")[..])])
}

test "a shortened title fits no other source, and one that couldn't is left short" (
  drawn: [Titled; 5],
  always_has_year: Bool,
) {
  var reports = copy drawn[..0]
  for next in drawn {
    identity = (next.whole(), next.issuer(), next.year)
    if reports.all(seen => (seen.whole(), seen.issuer(), seen.year) != identity) {
      reports.push(next)
    }
  }

  var memo = memo_of(reports.map(report => report.source()))
  if always_has_year {
    memo.style.set(:named(:report, :short), `{body}, *{short_title}* ({year}), {pages}.`)
  }

  for index, text in texts(memo, :short) {
    own = reports[index]
    if own.short() == own.whole() { continue }
    rivals = reports.filter(other => {
      other != own
        and other.issuer() == own.issuer()
        and other.whole().first_items(own.short().size) == own.short()
    })

    if text.contains(memo.sources[index].get(:title)) {
      expect not rivals.is_empty()
    } else {
      expect rivals.all(other => text.contains("(202") and other.year != own.year)
    }
  }
}
