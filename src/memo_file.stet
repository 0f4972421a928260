// The file that a memo is kept in.
import file_changes { Snapshot }
import json { Json }
import ./memo { Cite, Footnote, Memo }
import ./remark
import ./signal { Signal }
import ./source { Field, Kind, Source, tidy }
import ./style { slots }

// The file may have been edited by hand. So it's read into these records, and then entered again
// through the same checks as what's typed.
data SavedMemo {
  sources: List<SavedSource>,
  footnotes: List<SavedFootnote>,
  style: Map<Text, Text>,
}

data SavedSource { kind: Kind, fields: Map<Text, Text> }

data SavedFootnote { citations: List<SavedCite> }

// `source` counts from 1, as on the screen.
data SavedCite { source: Int, pages: Text, signal: Signal? = none, remark: Text = "" }

// A footnote as it was saved when it could hold only one citation.
data SavedFootnoteV1 { source: Int, pages: Text }

SavedMemo is Json { is_saved = true }
SavedFootnoteV1 is Json

SavedFootnote is Json {
  version = 2
  fn upgrade(take old: SavedFootnoteV1) -> SavedFootnote {
    SavedFootnote { citations: [SavedCite { source: old.source, pages: old.pages }] }
  }
}

pub fn encode(memo: Memo) -> Text {
  sources = memo.sources.map(entered => {
    given = entered.kind.fields().filter(field => entered.has(field))
    SavedSource {
      kind: entered.kind,
      fields: Map.of(given, field => ("{field.name}", "{entered.get(field)}")),
    }
  })

  footnotes = memo.footnotes.map(footnote => SavedFootnote {
    citations: footnote.cites.map(cite => SavedCite {
      source: cite.source + 1,
      pages: cite.pages,
      signal: cite.signal,
      remark: remark.as_typed(cite.remark),
    }),
  })

  patterns = Map.of(slots, slot => (slot.key(), "{memo.style.text_of(slot)}"))
  json.pretty(json.encode(SavedMemo { sources, footnotes, style: patterns })) + "\n"
}

pub data Damaged { reason: Text }

fn decode(bytes: [u8]) -> Memo {
  saved = json.decode_saved<SavedMemo>(bytes) catch e { fail Damaged { reason: "{e}" } }
  var loaded = Memo.new()
  for index, entry in saved.sources {
    var entered = Source(entry.kind, [])
    for name, value in entry.fields {
      field = entry.kind.fields().first_where(known => known.name == name)
        else fail Damaged { reason: "source {index + 1} has an unknown field, {name}" }
      entered.set(field, value)
    }

    loaded.add_source(entered) catch refusal {
      fail Damaged { reason: "source {index + 1}: {refusal.message()}" }
    }
  }

  for at, footnote in saved.footnotes {
    if footnote.citations.is_empty() { fail Damaged { reason: "footnote {at + 1} cites nothing" } }
    if not footnote.citations.all(cite => 1 <= cite.source <= loaded.sources.size) {
      fail Damaged { reason: "footnote {at + 1} cites a source that isn't there" }
    }

    cites = footnote.citations.map(cite => Cite {
      source: cite.source - 1,
      pages: tidy(cite.pages),
      signal: cite.signal,
      remark: remark.parse(cite.remark),
    })

    loaded.insert_footnote(at, Footnote { cites })
  }

  for key, text in saved.style {
    slot = slots.first_where(known => known.key() == key)
      else fail Damaged { reason: "the style has an unknown pattern, {key}" }
    loaded.style.set(slot, text) catch bad { fail Damaged { reason: "{key}: {bad.message}" } }
  }

  loaded
}

pub type MemoFile {
  // What the file held when this program last read it or wrote it.
  last_seen: Snapshot,
  // A save that failed may have reached the file anyway, and mustn't be taken for somebody else's.
  unconfirmed: List<u8>? = none,
}

// A file that's missing is a new memo.
pub fn open(path: Path) -> (MemoFile, Memo) {
  last_seen = file_changes.snapshot(path)
  loaded = if last_seen.bytes is some(bytes) { decode(bytes) } else { Memo.new() }
  (MemoFile { last_seen }, loaded)
}

// Fails with `changed`, rather than overwrite what somebody else has saved.
pub fn MemoFile.save(edit self, path: Path, memo: Memo) {
  if @unconfirmed is not none {
    current = file_changes.snapshot(path)
    if current.bytes == @unconfirmed { @last_seen = current }
  }

  bytes = encode(memo).into_bytes()
  @unconfirmed = bytes
  @last_seen.replace_if_unchanged(path, bytes)
  self = MemoFile { last_seen: Snapshot { bytes } }
}
