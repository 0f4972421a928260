import ./helpers { cite, memo_of, sample_with }
import ./samples
import ./source { Kind }

// This form of each source. The memo has to cite them all at any `pages` that are given.
pub fn texts(memo: Memo, form: Form, pages: Str = "") -> List<Text> {
  write_all(memo).map(citations => citations.lines[Use { form, pages }].plain())
}

// The short citations of some samples of one type, each with its own changes.
pub fn shorts(kind: Kind, changes: [List<(Field, Str)>]) -> List<Text> {
  texts(memo_of(changes.map(details => sample_with(kind, details))), :short)
}

test "sources that can't be confused get nothing extra" {
  expect shorts(:bill, [[(:number, "H.R. 1")], [(:number, "S. 1")]]) == ["H.R. 1.", "S. 1."]
}

test "one title in two years is told apart by the year" {
  expect shorts(:report, [[(:title, "Outlook")], [(:title, "OUTLOOK"), (:year, "n.d.")]])
    == ["Budget Office, Outlook (2022).", "Budget Office, OUTLOOK (n.d.)."]
}

test "titles that shorten to the same words are written out" {
  expect shorts(:article, [[(:title, "Water: Law")], [(:title, "Water: Policy")]])
    == ["“Water: Law.”", "“Water: Policy.”"]
}

test "authors with one surname get their first names" {
  expect shorts(:article, [
    [(:title, "Water"), (:authors, "Lee, Min")],
    [(:title, "Water"), (:authors, "Lee, Jo")],
  ]) == ["Min Lee, “Water.”", "Jo Lee, “Water.”"]
}

test "statements at one hearing are told apart by their witnesses" {
  expect shorts(:hearing, [[(:witness, "Ana Ruiz")], []])
    == ["Drought in the West (hearing) (statement of Ana Ruiz).", "Drought in the West (hearing)."]
}

test "two sources that differ in one detail both show it, unless it's the URL" {
  kind = each(Kind.all)
  for field in kind.fields().filter(field => field is not :short_title | :url) {
    pair = ["1998", "1999"].map(value => {
      var entered = samples.complete(kind)
      entered.set(field, value)
      entered
    })

    cited = texts(memo_of(pair), :short)
    expect cited[0].contains("1998") and cited[1].contains("1999")
  }
}

test "if nothing else differs, letters follow the year in every form" {
  memo =
    memo_of(["a.gov", "b.gov"].map(url => sample_with(:report, [(:title, "Outlook"), (:url, url)])))
  expect texts(memo, :short)
    == ["Budget Office, Outlook (2022a).", "Budget Office, Outlook (2022b)."]
  expect texts(memo, :full)[1] == "Budget Office, Outlook (2022b), b.gov."
  expect texts(memo, :bibliography)[1] == "Budget Office. Outlook. 2022b. b.gov."
}

test "a page can't make one source read like another" {
  reports = ["Budget", "Budget, 2024"].map(title => sample_with(:report, [(:title, title)]))
  written = write_all(memo_of(reports, [[cite(0, "2024")]]))
  expect written[0].lines[Use { form: :short, pages: "2024" }].plain()
    == "Budget Office, Budget (2022a), 2024."
  expect written[1].lines[Use { form: :short }].plain() == "Budget Office, Budget, 2024 (2022b)."
}

test "letters run through the whole of a group, even if some of it is more alike than the rest" {
  expect shorts(:report, [
    [(:url, "a.gov")],
    [(:number, "R1")],
    [(:url, "a.gov/")],
    [(:body, "Budget-Office")],
    [],
  ]).map(text => "{text.cut('(').1 else ""}")
    == ["2022a).", "R1).", "2022b).", "2022c).", "2022d)."]
}

type Choice = Int where 0 <= it < 4
const close_values = ["Water", "water!", "Wáter: Law", "Water (2020)"]

test "short citations never read alike, even in a style that shows very little" (
  entries: List<(Kind, List<(Field, Choice)>)>,
) {
  var memo = Memo.new()
  for kind in Kind.all {
    memo.style.set(:named(kind, :short), `{short_title}, {pages}.`)
  }

  for (kind, changes) in entries {
    var entered = sample_with(kind, [(:title, "Water"), (:year, "2020")])
    for (field, choice) in changes {
      if kind.fields().has(field) {
        entered.set(field, if field is :year { "202{choice}" } else { close_values[choice] })
      }
    }

    memo.add_source(entered) catch :duplicate_of(_) {}
  }

  expect Set.of(texts(memo, :short).map(text => reading(text))).size == memo.sources.size
}

test "one title in two years gets the year, even if one of them also reads like a third source" {
  expect shorts(:report, [
    [(:title, "Water: Policy")],
    [(:title, "Water: Law"), (:year, "2020")],
    [(:title, "Water: Law"), (:short_title, "Law")],
  ])
    == [
      "Budget Office, Water: Policy.",
      "Budget Office, Water: Law (2020).",
      "Budget Office, Water: Law (2022).",
    ]
}

test "sources that differ only in punctuation still get citations that a reader can tell apart" {
  expect shorts(:bill, [[(:version, "draft A.B")], [(:version, "draft AB")]])
    == ["H.R. 1234 (2023a).", "H.R. 1234 (2023b)."]
}
