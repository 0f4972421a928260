// Helpers that several modules' tests share.
import ./memo { Cite, Footnote, Memo }
import ./samples
import ./source { Field, Kind, Source }

// The minimal sample of this type, with some details changed.
pub fn sample_with(kind: Kind, details: [(Field, Str)]) -> Source {
  var sample = samples.minimal(kind)
  for (field, value) in details { sample.set(field, value) }
  sample
}

// Each footnote is the position of its source, and the pages cited.
pub fn memo_of(sources: [Source], footnotes: [(Size, Str)] = []) -> Memo {
  var made = Memo.new()
  for entered in sources { made.add_source(entered) }
  for at, (cited, pages) in footnotes {
    made.insert_footnote(at, Footnote { cites: [Cite { source: cited, pages }] })
  }

  made
}

// Each footnote is a list of its citations.
pub fn memo_citing(sources: [Source], footnotes: [List<Cite>]) -> Memo {
  var made = memo_of(sources)
  for at, cites in footnotes { made.insert_footnote(at, Footnote { cites }) }
  made
}
