import ./distinguish { Use, shorts, texts, write_all }
import ./helpers { cite, memo_of, sample_with }
import ./memo { Memo }
import ./source { Kind }
import ./style { Form }

fn house_bill(version: Str, session: Str = "") -> Source {
  sample_with(:bill, [(:number, "H.R. 1"), (:session, session), (:version, version)])
}

fn senate_bill(session: Str, version: Str, legislature: Str = "88th Leg.") -> Source {
  sample_with(:bill, [
    (:number, "S.B. 4"),
    (:legislature, legislature),
    (:session, session),
    (:version, version),
  ])
}

test "bills with one number are told apart by legislature, and then by version" {
  expect shorts(:bill, [[], [(:version, "enrolled")], [(:legislature, "117th Cong.")]]) == [
    "H.R. 1234 (118th Cong., as introduced).",
    "H.R. 1234 (118th Cong., enrolled).",
    "H.R. 1234 (117th Cong.).",
  ]
}

test "versions are named even if their numbers were typed differently, or only one has a title" {
  expect shorts(:bill, [[], [(:version, "enrolled"), (:number, "HR1234"), (:title, "Water Act")]])
    == ["H.R. 1234 (as introduced).", "Water Act, HR1234 (enrolled)."]
}

test "versions are named even if their legislature was typed in two ways" {
  expect shorts(:bill, [[], [(:version, "enrolled"), (:legislature, "118th Congress (2023-2024)")]])
    == [
      "H.R. 1234 (118th Cong., as introduced).",
      "H.R. 1234 (118th Congress (2023-2024), enrolled).",
    ]
}

test "versions are named even if the bill reads like a source of another type" {
  var memo = memo_of([
    sample_with(:bill, [(:title, "Water Act")]),
    sample_with(:bill, [(:title, "Water Act"), (:version, "enrolled"), (:year, "2024")]),
    sample_with(:report, [(:title, "Water Act")]),
  ])
  for kind in [Kind.bill, :report] { memo.style.set(:named(kind, :short), `{title}, {pages}.`) }
  expect texts(memo, :short)
    == ["Water Act (2023, as introduced).", "Water Act (2024, enrolled).", "Water Act (2022)."]
}

test "a detail that tells a bill from another bill doesn't stand in for its version" {
  var memo = memo_of([
    sample_with(:bill, [(:number, "S. 1"), (:title, "Water Act")]),
    sample_with(:bill, [(:title, "Water Act")]),
    sample_with(:bill, [(:version, "enrolled")]),
  ])
  memo.style.set(:named(:bill, :short), `{title}, {pages}.`)
  expect texts(memo, :short)
    == ["Water Act (S. 1).", "Water Act (H.R. 1234, as introduced).", "H.R. 1234 (enrolled)."]
}

test "angle brackets keep an added version from coming between the pages and their label" {
  var memo =
    memo_of([house_bill("introduced"), house_bill("enrolled")], [[cite(0, "2")], [cite(1, "2")]])
  memo.style.set(:named(:bill, :short), `{number}, <*§* {pages}>.`)
  expect texts(memo, :short, "2")[0] == "H.R. 1 (introduced), § 2."
}

test "bills from different sessions name them, ahead of their versions" {
  bills = [
    senate_bill("Reg. Sess.", "as introduced"),
    senate_bill("Reg. Sess.", "enrolled"),
    senate_bill("4th Spec. Sess.", "enrolled"),
  ]
  written = write_all(memo_of(bills, [[cite(0, "§ 2")], [cite(1, "§ 2")], [cite(2, "§ 2")]]))
  expect written.map(citations => citations.lines[Use { form: :short, pages: "§ 2" }].plain()) == [
    "S.B. 4 (Reg. Sess., as introduced), § 2.",
    "S.B. 4 (Reg. Sess., enrolled), § 2.",
    "S.B. 4 (4th Spec. Sess., enrolled), § 2.",
  ]
}

test "a blank session isn't a different session" {
  expect shorts(:bill, [
    [(:number, "H.R. 1"), (:session, "1st Sess.")],
    [(:number, "H.R. 1"), (:version, "enrolled")],
  ]) == ["H.R. 1 (as introduced).", "H.R. 1 (enrolled)."]
}

test "two spellings of a session count as two sessions" {
  memo = memo_of(
    [house_bill("introduced", "1st Sess."), house_bill("enrolled", "1st Session")],
    [[cite(0, "4")], [cite(1, "4")]],
  )
  expect texts(memo, :short, "4")
    == ["H.R. 1 (1st Sess., introduced), 4.", "H.R. 1 (1st Session, enrolled), 4."]
}

test "a session needs no year beside it, and a bill that has none doesn't hide the others'" {
  regular = [(Field.session, "Reg. Sess.")]
  expect shorts(:bill, [regular, [(:session, "Spec. Sess."), (:year, "2024")]])
    == ["H.R. 1234 (Reg. Sess.).", "H.R. 1234 (Spec. Sess.)."]
  expect shorts(:bill, [
    regular,
    [(:session, "Spec. Sess."), (:version, "enrolled")],
    [(:version, "engrossed")],
  ])
    == [
      "H.R. 1234 (Reg. Sess., as introduced).",
      "H.R. 1234 (Spec. Sess., enrolled).",
      "H.R. 1234 (engrossed).",
    ]
}

test "the sessions of two legislatures aren't named" {
  (one, other) = each(("87th Leg.", "88th Leg."), ("Tex. Leg.", "Utah Leg."))
  bills = [
    senate_bill("Reg. Sess.", "enrolled", one),
    senate_bill("Spec. Sess.", "enrolled", other),
  ]
  expect texts(memo_of(bills), :short) == ["S.B. 4 ({one}).", "S.B. 4 ({other})."]
}

type Choice = Int where 0 <= it < 4

const numbers = ["H.R. 1", "HR1", "H.R. 2", "S. 1"]
const legislatures = ["117th Cong.", "117th", "118th Cong.", "The 118th Congress (2023-2024)"]
const versions = ["introduced", "reported", "engrossed", "enrolled"]
const titles = ["", "Water Act", "Water Act: Repeal", "Rivers Act"]

data Bill { number: Choice, legislature: Choice, version: Choice, title: Choice }

fn Bill.source(self) -> Source {
  sample_with(:bill, [
    (:number, numbers[@number]),
    (:legislature, legislatures[@legislature]),
    (:version, versions[@version]),
    (:title, titles[@title]),
  ])
}

// The first two numbers are one, typed in two ways, and so is each pair of legislatures.
fn Bill.shares_number_with(self, other: Bill) -> Bool {
  max(other.number, 1) == max(@number, 1) and other.legislature / 2 == @legislature / 2
}

test "every citation of a bill names its version if the memo has another" (
  bills: [Bill; 5],
  has_bare_style: Bool,
) {
  var memo = Memo.new(), entered = List<Bill>()
  if has_bare_style {
    for form in [Form.full, :short] { memo.style.set(:named(:bill, form), `{title}, {pages}.`) }
    memo.style.set(:named(:bill, :bibliography), `{title}.`)
  }

  for bill in bills {
    memo.add_source(bill.source()) catch :duplicate_of(_) { continue }
    entered.push(bill)
  }

  for index, citations in write_all(memo) {
    bill = entered[index]
    has_other_version =
      entered.any(other => bill.shares_number_with(other) and other.version != bill.version)
    for _, line in citations.lines {
      expect line.plain().contains(versions[bill.version]) or not has_other_version
    }
  }
}

const sessions = ["", "Reg. Sess.", "reg sess", "1st Spec. Sess."]

test "sessions are named wherever two are given, between the legislature and the version" (
  bills: [(Bill, Choice); 5],
) {
  var memo = Memo.new(), entered = List<(Bill, Choice)>()
  memo.style.set(:named(:bill, :full), `{title}, {pages}.`)
  memo.style.set(:named(:bill, :bibliography), `{year}.`)
  for (bill, session) in bills {
    var source = bill.source()
    source.set(:session, sessions[session])
    memo.add_source(source) catch :duplicate_of(_) { continue }
    entered.push((bill, session))
  }

  for index, citations in write_all(memo) {
    (bill, session) = entered[index]
    given = entered.filter(((other, _)) => bill.shares_number_with(other)).map(pair => pair.1)
    has_two_sessions = given.has(3) and (given.has(1) or given.has(2))
    details = [legislatures[bill.legislature], sessions[session], versions[bill.version]]
    for _, line in citations.lines {
      text = line.plain()
      expect text.contains(sessions[session]) or not has_two_sessions
      places = details.filter(detail => detail != "").filter_map(detail => text.find_bytes(detail))
      expect places.is_sorted()
    }
  }
}
