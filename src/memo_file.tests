import io
import sim
import system { FakeDisk }
import ./document
import ./helpers { cite, memo_of, sample_with }
import ./samples

test "a memo reads back as it was saved" (title: Text, pages: Text, signal: Signal?, typed: Text) {
  titled = sample_with(:bill, [(:title, title)])
  var memo = memo_of(Kind.all.map(kind => samples.complete(kind)) + [titled], [
    [cite(4, tidy(pages))],
    [cite(0)],
  ])
  memo.insert_footnote(1, Footnote {
    cites: [
      Cite { source: 2, pages: "4", remark: "(a)" },
      Cite { source: 1, signal, remark: remark.parse(typed) },
    ],
  })

  memo.style.set(:repeated, `*Id.* at {pages}.`)
  memo.style.set(:signal(:see_eg), "*see*, *e.g.*,")
  expect decode(encode(memo)) == memo
}

const saved_by_first_release = `
  {
    "sources": [{"kind": "report", "fields": {"body": "CBO", "title": "Outlook", "year": "2023"}}],
    "footnotes": [
      {"source": 1, "pages": "4"}, {"source": 1, "pages": "5"}, {"source": 1, "pages": ""}
    ],
    "style": {"repeated": "*Id.* at {pages}."}
  }
  `

test "a memo that was saved when a footnote held one citation prints as it did" {
  memo = decode(saved_by_first_release)
  expect document.write(memo).notes.map(note => note.line.plain())
    == ["CBO, Outlook (2023), 4.", "Id. at 5.", "CBO, Outlook."]
  expect Signal.all.map(signal => memo.style.text_of(:signal(signal)))
    == ["see", "see also", "see, e.g.,", "cf.", "but see"]
  expect decode(encode(memo)) == memo
}

const saved_before_remarks = `
  {
    "sources": [
      {"kind": "report", "fields": {"body": "CBO", "title": "Outlook", "year": "2023"}},
      {"kind": "article", "fields": {
        "authors": "Smith, Jane", "title": "Lead Pipes", "journal": "Governing", "year": "2023"
      }}
    ],
    "footnotes": [{"stet_version": 2, "citations": [
      {"source": 1, "pages": "4", "signal": "see"}, {"source": 2, "pages": "12"}
    ]}],
    "style": {}
  }
  `

test "a memo that was saved before there were remarks opens with none, and prints as it did" {
  memo = decode(saved_before_remarks)
  expect memo.footnotes[0].cites.map(cite => cite.remark) == ["", ""]
  expect document.write(memo).notes.map(note => note.line.plain())
    == ["See CBO, Outlook (2023), 4; Jane Smith, “Lead Pipes,” Governing (2023): 12."]
}

test "a file with an empty footnote is refused" {
  saved = `{"sources": [], "footnotes": [{"stet_version": 2, "citations": []}], "style": {}}`
  expect decode(saved) fails Damaged { reason: "footnote 1 cites nothing" }
}

fn damage(from: Str, to: Str) -> Text {
  saved = encode(memo_of([samples.minimal(:bill)], [[cite(0, "4")]]))
  _ = decode(saved.replace(from, to)) catch damaged { return damaged.reason }
  ""
}

test "a file that breaks the memo's rules is refused, with the place" {
  expect damage(`"2023"`, `"23"`).starts_with("source 1: The year")
  expect damage(`"version"`, `"witness"`) == "source 1 has an unknown field, witness"
  expect damage(`"source": 1`, each(`"source": 0`, `"source": 2`))
    == "footnote 1 cites a source that isn't there"
  expect damage("Ibid.", "(Ibid.") == "repeated: A ( is never closed."
  expect damage("bill.full", "law.full") == "the style has an unknown pattern, law.full"
  expect damage(`"pages"`, `"page"`).contains("footnotes[0]")
}

test "a file that has one document twice is refused" {
  saved = encode(memo_of([samples.minimal(:bill), sample_with(:bill, [(:version, "enrolled")])]))
  expect decode(saved.replace("enrolled", "As Introduced")) fails Damaged {
    reason: "source 2: This is already entered, as source 1.",
  }
}

test "pages from a file are tidied like those that are typed" {
  saved = encode(memo_of([samples.minimal(:bill)], [[cite(0, "4")]]))
  expect decode(saved.replace(`"4"`, `" 4, "`)).footnotes[0].cites[0].pages == "4"
}

test "a remark from a file is tidied like one that's typed" {
  (written, expected) = each(("(urging   grants);", "urging grants"), ("( )", ""))
  saved = saved_before_remarks.replace(`"see"`, "\"see\", \"remark\": \"{written}\"")
  expect decode(saved).footnotes[0].cites[0].remark == expected
}

test "a crash or a power cut during a save leaves the old memo or the new one"
    with Fs, Disk, FileInfo, FileControl = FakeDisk.new() {
  (before, after) = (memo_of([samples.minimal(:bill)]), memo_of([samples.minimal(:report)]))
  var file = open("memo.json").0
  file.save("memo.json", before)
  is_saved = simulate(() => sim.with_crashes(() => {
    (opened, _) = open("memo.json") catch io.Error(_) { return false }
    var reopened = opened
    reopened.save("memo.json", after) catch _ { return false }
    true
  }))

  Disk.restart(Sim.below(9))
  found = open("memo.json").1
  expect found == after or (found == before and not is_saved)
}

test "saving works again once a failing disk recovers"
    with Fs, Disk, FileInfo, FileControl = FakeDisk.new() {
  (opened, empty) = open("memo.json")
  var file = opened
  simulate(() => {
    for version in [empty, memo_of([samples.minimal(:bill)])] {
      file.save("memo.json", version) catch _ {}
    }
  })

  latest = memo_of([samples.minimal(:report)])
  file.save("memo.json", latest)
  expect open("memo.json").1 == latest
}
