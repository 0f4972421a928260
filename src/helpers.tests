// Helpers that several modules' tests share.
import ./memo { Footnote, Memo }
import ./samples
import ./source { Field, Kind, Source }

// The minimal sample of this type, with some details changed.
pub fn sample_with(kind: Kind, details: [(Field, Str)]) -> Source {
  var sample = samples.minimal(kind)
  for (field, value) in details { sample.set(field, value) }
  sample
}

// Each footnote is the position of its source, and the pages cited.
pub fn memo_of(sources: [Source], footnotes: [(Size, Str)] = []) -> Memo {
  var made = Memo.new()
  for entered in sources { made.add_source(entered) }
  for at, (cited, pages) in footnotes {
    made.insert_footnote(at, Footnote { source: cited, pages })
  }

  made
}
