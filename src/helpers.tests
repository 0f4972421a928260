// Helpers that several modules' tests share.
import ./memo { Cite, Footnote, Memo }
import ./samples
import ./signal { Signal }
import ./source { Field, Kind, Source }

// The minimal sample of this type, with some details changed.
pub fn sample_with(kind: Kind, details: [(Field, Str)]) -> Source {
  var sample = samples.minimal(kind)
  for (field, value) in details { sample.set(field, value) }
  sample
}

// A report of 2023 from CBO, unless its details say otherwise.
pub fn cbo_report(title: Str, details: [(Field, Str)] = []) -> Source {
  Source(:report, [(Field.body, "CBO"), (:title, title), (:year, "2023")] + details)
}

pub fn cite(cited: Size, pages: Str = "", signal: Signal? = none, remark: Str = "") -> Cite {
  Cite { source: cited, pages, signal, remark }
}

// Each footnote is a list of its citations.
pub fn memo_of(sources: [Source], footnotes: [List<Cite>] = []) -> Memo {
  var made = Memo.new()
  for entered in sources { made.add_source(entered) }
  for at, cites in footnotes { made.insert_footnote(at, Footnote { cites }) }
  made
}

// A memo whose sources are H.R. 1234 and then the Budget Office's "Outlook".
pub fn bill_and_report(footnotes: [List<Cite>]) -> Memo {
  memo_of([samples.minimal(:bill), sample_with(:report, [(:title, "Outlook")])], footnotes)
}

// Positions in the sources of `string_cites`.
pub const cbo = 0
pub const gao = 1
pub const smith = 2
pub const introduced = 3
pub const enrolled = 4

// A memo of seven footnotes, most of which have several citations.
pub fn string_cites() -> Memo {
  year = (Field.year, "2023")
  sources = [
    Source(:report, [(:body, "CBO"), (:title, "Outlook"), year]),
    Source(:report, [(:body, "GAO"), (:title, "Water in the U.S."), year]),
    Source(:article, [
      (:authors, "Smith, Jane"),
      (:title, "Lead Pipes"),
      (:journal, "Governing"),
      year,
    ]),
    sample_with(:bill, [(:number, "H.R. 1"), (:version, "as introduced")]),
    sample_with(:bill, [(:number, "H.R. 1"), (:version, "enrolled")]),
  ]

  memo_of(sources, [
    [cite(cbo, "4", :see), cite(smith, "12"), cite(enrolled, "§ 2", :see_also)],
    [cite(enrolled, "§ 2")],
    [cite(enrolled, "§ 3", :see), cite(introduced, "§ 3", :but_see)],
    [cite(gao, "7"), cite(gao, "9", :cf)],
    [cite(smith, "", :see_eg), cite(gao), cite(cbo, "4ff.")],
    [cite(cbo, "5")],
    [cite(cbo, "5"), cite(smith)],
  ])
}

pub const string_cite_notes: List<Text> = [
  "See CBO, Outlook (2023), 4; Jane Smith, “Lead Pipes,” Governing (2023): 12; see also H.R. 1, 118th Cong. (enrolled, 2023), § 2.",
  "H.R. 1 (enrolled), § 2.",
  "See ibid., § 3; but see H.R. 1, 118th Cong. (as introduced, 2023), § 3.",
  "GAO, Water in the U.S. (2023), 7; cf. GAO, Water in the U.S., 9.",
  "See, e.g., Smith, “Lead Pipes”; GAO, Water in the U.S.; CBO, Outlook, 4ff.",
  "CBO, Outlook, 5.",
  "Ibid.; Smith, “Lead Pipes.”",
]

// A memo of six footnotes, most of which have remarks.
pub fn remarked_cites() -> Memo {
  memo_of(string_cites().sources[..3], [
    [
      cite(cbo, "4", :see, "estimating $4 billion"),
      cite(smith, "12", :but_see, "doubting that figure"),
    ],
    [cite(gao, remark: "surveying 50 states")],
    [cite(gao, remark: "noting gaps")],
    [cite(gao)],
    [cite(smith, remark: "urging grants")],
    [cite(gao, remark: "same"), cite(cbo, "4ff.", remark: "costs in the U.S.")],
  ])
}

pub const remarked_notes: List<Text> = [
  "See CBO, Outlook (2023), 4 (estimating $4 billion); but see Jane Smith, “Lead Pipes,” Governing (2023): 12 (doubting that figure).",
  "GAO, Water in the U.S. (2023) (surveying 50 states).",
  "Ibid. (noting gaps).",
  "Ibid.",
  "Smith, “Lead Pipes” (urging grants).",
  "GAO, Water in the U.S. (same); CBO, Outlook, 4ff. (costs in the U.S.).",
]
