import ./helpers { cbo_report, sample_with }
import ./samples
import ./source { Kind, is_required, tidy }

fn forms_of(source: Source, pages: Str) -> List<Text> {
  Form.all.map(form => write(Style.standard(), source, form, pages).plain())
}

test "a bill" {
  expect forms_of(samples.complete(:bill), "§ 2") == [
    "Rural Water Security Act, H.R. 1234, 118th Cong., 1st Sess. (as introduced, 2023), § 2, https://example.org/hr1234.",
    "Rural Water Act, H.R. 1234, § 2.",
    "Rural Water Security Act. H.R. 1234, 118th Cong., 1st Sess. (as introduced, 2023). https://example.org/hr1234.",
  ]
  expect forms_of(samples.minimal(:bill), "") == [
    "H.R. 1234, 118th Cong. (as introduced, 2023).",
    "H.R. 1234.",
    "H.R. 1234, 118th Cong. (as introduced, 2023).",
  ]
}

test "a hearing" {
  expect forms_of(samples.complete(:hearing), "14") == [
    "Drought in the West: The Federal Response: Hearing before the Senate Committee on Energy, 118th Cong., S. Hrg. 118-27 (March 8, 2023), 14 (statement of Ana Ruiz), https://example.org/drought.",
    "Drought (hearing), 14.",
    "Senate Committee on Energy. Drought in the West: The Federal Response. Hearing, 118th Cong., S. Hrg. 118-27, March 8, 2023. Statement of Ana Ruiz. https://example.org/drought.",
  ]
}

test "a hearing's title keeps its question mark before the pattern's colon" {
  hearing = sample_with(:hearing, [(:title, "Who Pays?"), (:committee, "Committee on Finance")])
  expect forms_of(hearing, "4")[0]
    == "Who Pays?: Hearing before the Committee on Finance (2023), 4."
}

test "a report" {
  expect forms_of(samples.minimal(:report), "14") == [
    "Budget Office, The Cost of Small Water Systems (2022), 14.",
    "Budget Office, Cost of Small Water Systems, 14.",
    "Budget Office. The Cost of Small Water Systems. 2022.",
  ]
}

test "an article" {
  expect forms_of(samples.complete(:article), "114") == [
    "Jane Smith and Min Lee, “Water Rights after the Compact,” Journal of Legislation 61, no. 2 (June 1, 2021): 114, https://example.org/rights.",
    "Smith and Lee, “Water Rights,” 114.",
    "Smith, Jane, and Min Lee. “Water Rights after the Compact.” Journal of Legislation 61, no. 2 (June 1, 2021): 101–148. https://example.org/rights.",
  ]
  expect forms_of(samples.minimal(:article), "") == [
    "“Water Rights after the Compact,” Journal of Legislation (2021).",
    "“Water Rights after the Compact.”",
    "“Water Rights after the Compact.” Journal of Legislation (2021).",
  ]
}

const strays = [
  "  ", " ,", " .", " :", ",,", "..", ",.", ":.", ":,", "()", "(,", "( ", " )", ",)", ", (", "“”",
  ",”.", "no. (", "of)", "of.",
]

test "no choice of optional fields leaves stray punctuation in the standard style" {
  kind = each(Kind.all)
  optional = kind.fields().filter(field => not is_required(kind, field))
  for omitted in 0..1 << optional.size {
    var sample = samples.complete(kind)
    for bit, field in optional {
      if ((omitted >> bit) & 1) == 1 { sample.set(field, "") }
    }

    for text in forms_of(sample, "") + forms_of(sample, "14") {
      expect strays.filter(stray => " {text}".contains(stray)) == []
      expect text.ends_with(".") or text.ends_with(".”")
    }
  }
}

type Typed = Int where 0 <= it < 10

const typed_values = [
  "",
  " ,; ",
  "Water",
  ", Water :",
  "Acme Inc.",
  "Who Pays?",
  "The “Act.”",
  "Lee,; ; Roy, Dev, Jr.;",
  "Lee, M.; Roy, D.; Kim",
  "The Law of Rivers, Lakes and Wetlands (1999)",
]

test "nothing that's tidied, reworded or added leaves stray punctuation" (
  kind: Kind,
  choices: [Typed; 11],
  is_detail: [Bool; 10],
  is_dated: Bool,
  is_lettered: Bool,
) {
  var entered = samples.minimal(kind), distinction = Distinction { letter: Int(is_lettered) }
  for at, field in kind.fields() {
    typed = typed_values[choices[at]]
    is_for_names = typed.contains("Roy")
    if field is :year {
      entered.set(field, if is_dated { "2020" } else { no_date })
    } else if (field is :authors or not is_for_names) and tidy(typed) != "" {
      entered.set(field, typed)
    }

    if is_detail[at] and entered.has(field) { distinction.details.push(field) }
  }

  house = Style.standard()
  for form in Form.all {
    text = write(house, entered, form, ["", "4", "4 ff."][choices[10] % 3], distinction).plain()
    claim is_clean(text)
    expect text.char_list().last_where(char => char is not '”' | '’') is some('.' | '?')
  }
}

test "a title's own period can end a citation, from inside two pairs of quotes" {
  var article = samples.minimal(:article)
  article.set(:title, "The “Act.”")
  expect write(Style.standard(), article, :short, "").plain() == "“‘Act.’”"
}

test "a title's double quotes become single inside the pattern's, if they're a pair" {
  title = each(`Defining "Waters"`, "Defining “Waters”")
  issue = [(Field.journal, "Governing"), (:year, "2023")]
  article = sample_with(:article, issue + [(:authors, "Smith, Jane"), (:title, title)])
  expect forms_of(article, "4")[0] == "Jane Smith, “Defining ‘Waters,’” Governing (2023): 4."
  expect forms_of(article, "5")[1] == "Smith, “Defining ‘Waters,’” 5."
  expect forms_of(article, "")[2] == "Smith, Jane. “Defining ‘Waters.’” Governing (2023)."
  expect article.get(:title) == title

  unsigned = sample_with(:article, issue + [(:title, `The 12" Main`)])
  expect forms_of(unsigned, "")[0] == `“The 12" Main,” Governing (2023).`
}

test "a shortened title loses the mark where it was cut, unless that's an abbreviation's period" {
  states = `States Ban "Forever Chemicals," but Costs Remain Unclear`
  meaning = `The Meaning of "Waters," "Wetlands," and "Ditches" in Federal Law`
  (cited, at_page, whole) = each(
    (
      sample_with(:article, [(:title, states), (:authors, "Smith, Jane")]),
      "Smith, “States Ban ‘Forever Chemicals,’” 4.",
      "Smith, “States Ban ‘Forever Chemicals.’”",
    ),
    (
      cbo_report(states),
      `CBO, States Ban "Forever Chemicals", 4.`,
      `CBO, States Ban "Forever Chemicals".`,
    ),
    (
      sample_with(:article, [(:title, meaning)]),
      "“Meaning of ‘Waters,’ ‘Wetlands,’” 4.",
      "“Meaning of ‘Waters,’ ‘Wetlands.’”",
    ),
    (
      cbo_report("Water Policy in 2023. A Review of States"),
      "CBO, Water Policy in 2023, 4.",
      "CBO, Water Policy in 2023.",
    ),
    (
      cbo_report("Water in the U.S. Since the Drought"),
      "CBO, Water in the U.S., 4.",
      "CBO, Water in the U.S.",
    ),
  )
  expect forms_of(cited, "4")[1] == at_page and forms_of(cited, "")[1] == whole

  title = cited.get(:title)
  nested = title.replace(` "`, " ‘").replace(`"`, "’")
  for form in [Form.full, :bibliography] {
    text = write(Style.standard(), cited, form, "").plain()
    expect text.contains(if cited.kind is :article { nested } else { title })
  }
}

test "a title that's cut after a word with a period inside it keeps that word's last period" {
  expect forms_of(cbo_report("Policy after Web 2.0. A Review"), "4")[1]
    == "CBO, Policy after Web 2.0., 4."
}

test "a sign in angle brackets is omitted with their field" {
  var house = Style.standard()
  house.set(:named(:bill, :full), `{number}, <{pages} †>.`)
  bill = sample_with(:bill, [(:number, "H.R. 1")])
  expect write(house, bill, :full, "").plain() == "H.R. 1."
  expect write(house, bill, :full, "4").plain() == "H.R. 1, 4 †."
}

test "a word in angle brackets stays with their field, though the next field is omitted" {
  var house = Style.standard()
  house.set(:named(:bill, :bibliography), `{number}. <{version} version>. {url}.`)
  bill = sample_with(:bill, [(:number, "H.R. 1"), (:version, "enrolled")])
  expect write(house, bill, :bibliography, "").plain() == "H.R. 1. enrolled version."
}

test "a word's period is omitted with it, though it stands after the closing star" {
  var house = Style.standard()
  house.set(:named(:report, :full), `{body}, *{title}*, <{pages} *et seq*.>, {year}.`)
  expect write(house, cbo_report("Outlook"), :full, "").plain() == "CBO, Outlook, 2023."
  expect write(house, cbo_report("Outlook"), :full, "4").plain() == "CBO, Outlook, 4 et seq., 2023."

  house.set(:named(:bill, :full), `{number} ({session} *Sess*.), {year}, {pages}.`)
  var bill = sample_with(:bill, [(:number, "H.R. 1"), (:version, "enrolled")])
  expect write(house, bill, :full, "").plain() == "H.R. 1, 2023."
  bill.set(:session, "1st")
  expect write(house, bill, :full, "").plain() == "H.R. 1 (1st Sess.), 2023."
}

test "a repeated citation" {
  expect write_repeated(Style.standard(), "").plain() == "Ibid."
  expect write_repeated(Style.standard(), "14").plain() == "Ibid., 14."
}

test "a distinction appears once in every form, whatever the style shows" {
  var house = Style.standard()
  house.set(:named(:bill, :full), `{number} [{year}] at {pages}.`)
  distinction = Distinction { details: [:version, :year], letter: 2 }
  expect Form.all.map(form => write(house, samples.minimal(:bill), form, "4", distinction).plain())
    == [
      "H.R. 1234 [2023b] (as introduced) at 4.",
      "H.R. 1234 (as introduced, 2023b), 4.",
      "H.R. 1234, 118th Cong. (as introduced, 2023b).",
    ]
}

test "added details are labeled, and come after the name but before the pages and the URL" {
  var house = Style.standard()
  house.set(:named(:article, :short), `At {pages}, {short_title}.`)
  house.set(:named(:article, :bibliography), `{title}. {url}.`)
  (article, distinction) =
    (samples.complete(:article), Distinction { details: [:volume, :issue, :page_range] })
  expect write(house, article, :short, "4", distinction).plain()
    == "At 4, Water Rights (vol. 61, no. 2, pp. 101–148)."
  expect write(house, article, :bibliography, "", distinction).plain()
    == "Water Rights after the Compact (vol. 61, no. 2, pp. 101–148). https://example.org/rights."
}

test "a source is named even if it omits every field that the pattern asks for" {
  var house = Style.standard()
  house.set(:named(:bill, :short), `{short_title}, {pages}.`)
  expect write(house, samples.minimal(:bill), :short, "4").plain() == "H.R. 1234, 4."
  house.set(:named(:report, :short), `{surnames}, {pages}.`)
  expect write(house, samples.minimal(:report), :short, "4").plain()
    == "Cost of Small Water Systems, 4."
}

test "a source is named if it has none of the names that the pattern asks for" {
  unsigned = sample_with(:article, [
    (:title, "Lead Pipes"),
    (:year, "2023"),
    (:volume, "61"),
    (:journal, "Governing"),
  ])
  signed = sample_with(:article, [(:title, "Dams"), (:year, "2023"), (:authors, "Smith, Jane")])
  bill = sample_with(:bill, [(:number, "H.R. 1"), (:version, "enrolled")])
  (cited, short, expected) = each(
    (unsigned, `{surnames} ({year}), {pages}.`, "Lead Pipes (2023), 4."),
    (signed, `{surnames} ({year}), {pages}.`, "Smith (2023), 4."),
    (bill, `{short_title} ({year}), {pages}.`, "H.R. 1 (2023), 4."),
    (unsigned, `{volume} {journal} at {pages}.`, "61 Governing at 4."),
  )
  var house = Style.standard()
  house.set(:named(cited.kind, :short), short)
  expect write(house, cited, :short, "4").plain() == expected
}

const naming_words = [
  "authors", "authors_inverted", "surnames", "body", "committee", "witness", "title", "short_title",
  "number",
]

test "a name is put in front just when the pattern would leave the source without one" (
  kind: Kind,
  form: Form,
  choices: [u8; 3],
  is_given: [Bool; 10],
) {
  var entered = samples.complete(kind), house = Style.standard()
  for at, field in kind.fields() {
    if not (is_given[at] or is_required(kind, field)) { entered.set(field, "") }
  }

  allowed = Slot.named(kind, :bibliography).placeholders()
  asked = choices.map(choice => allowed[choice % allowed.size])
  fields = asked.map(placeholder => placeholder.as_typed()).join("; ")
  house.set(:named(kind, form), if form is :bibliography { fields } else { fields + `; {pages}` })

  values = values_of(entered, Distinction {})
  given = asked.filter(placeholder => values[placeholder] != "")
  lacks_name = asked.any(placeholder => naming_words.has(placeholder.word()))
    and not given.any(placeholder => naming_words.has(placeholder.word()))
  name = values[:field(if kind is :bill { :number } else { :short_title })]
  rest = given.map(placeholder => values[placeholder]).join("; ")
  text = write(house, entered, form, "").plain()
  if given.is_empty() {
    expect text == name
  } else if lacks_name {
    expect text == name + (if given[0] == asked[0] { ", " } else { "; " }) + rest
  } else {
    expect text == rest
  }
}

expect [0, 1, 26, 27].map(letter => lettered("2020", letter))
  == ["2020", "2020a", "2020z", "2020aa"]

expect lettered("n.d.", 1) == "n.d.-a"

// The short citation of an article, when a remark or another citation follows it.
fn unended(text: Str, title: Str, pages: Str = "") -> Text {
  var house = Style.standard()
  house.set(:named(:article, :short), text)
  write(house, sample_with(:article, [(:title, title)]), :short, pages, is_unended: true).plain()
}

test "an unended citation loses the period that ends its pattern, even inside marks" {
  expect unended(`{title}, {pages}.`, "Water", "4") == "Water, 4"
  expect unended(`{title} ({pages}.)`, "Water", "4") == "Water (4)"
  expect unended(`{pages}, "{title} revisited." `, "Water") == "“Water revisited”"
  for text in [`{title}, {pages}, supra.`, `{title}, {pages}, *supra.*`] {
    expect unended(text, "Water", "4") == "Water, 4, supra"
  }

  for text in [`"{title}," {pages}.`, `{pages}, "{title}."`, `{pages}, *"{title}".*`] {
    expect unended(text, `Defining "Waters"`) == "“Defining ‘Waters’”"
  }
}

test "it keeps any other period, and a question mark" {
  expect unended(`{title}, {pages}.`, "The U.S.") == "The U.S."
  expect unended(`"{title}," {pages}.`, "The U.S.") == "“The U.S.”"
  expect unended(`"{title}," {pages}.`, "Who Pays?") == "“Who Pays?”"
  expect unended(`{title}, {pages}.`, "Water", "4ff.") == "Water, 4ff."
  expect unended(`{title}, {pages}ff.`, "Water") == "Water"
  expect unended(`{title}, <{pages} Anm.>.`, "Water", "4") == "Water, 4 Anm."
  for ending in ["ff.", " et seq.", " Supp.", " U.S.C.", "?", "...", ""] {
    expect unended(`{title}, {pages}` + ending, "Water", "4") == "Water, 4{ending}"
  }
}

test "it loses a final stop that the semicolon would double" {
  expect unended(`{title}, {pages}` + each(";", ",", " :", ".,"), "Water", "4") == "Water, 4"
}

// The signal where it opens a footnote, and then elsewhere, with its italics between slashes.
fn worded(wording: Str) -> List<Text> {
  var house = Style.standard()
  house.set(:signal(:cf), wording)
  [true, false].map(opens_footnote => {
    spans = write_signal(house, :cf, opens_footnote).spans
    spans.map(span => if span.is_italic { "/{span.text}/" } else { span.text }).join("")
  })
}

test "a signal's stars make italics, and its first letter is a capital where it opens a footnote" {
  expect worded("*see*, *e.g.*,") == ["/See/, /e.g./,", "/see/, /e.g./,"]
  expect worded("[*également*]") == ["[/Également/]", "[/également/]"]
  expect worded(" * see\nalso * ") == ["/See also/", "/see also/"]
  expect worded("*cf.* *") == ["/Cf./ *", "/cf./ *"]
}

test "all else in a signal prints as it's typed" {
  typed = each(`See {pages}`, `<Cf.> "also" (`, "But, SEE:", "1st", "→", "*")
  expect worded(typed) == [typed, typed]
}
