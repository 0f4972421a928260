// Writes a memo's notes and its bibliography. They're worked out afresh from the order of the
// footnotes, so nothing that an earlier order decided can linger.
import ./alphabet
import ./citation
import ./distinguish { Citations, Use }
import ./memo { Footnote, Memo }
import ./typeset { Line }

pub type Mention = full | short | repeated

pub data Note { mention: Mention, line: Line }

// The second part of `key` orders entries that differ only in a title's article.
pub data Entry { source: Size, line: Line, key: (Text, Text) }

// `citations` has an item for each source, and `notes` has one for each footnote.
pub data Document { citations: List<Citations>, notes: List<Note>, bibliography: List<Entry> }

spec fn is_first_mention(footnotes: [Footnote], at: Int) -> Bool {
  every earlier in 0..at { footnotes[earlier].source != footnotes[at].source }
}

// "Ibid." means the source of the note before, and its pages too unless it gives others.
spec fn ibid_is_true(footnotes: [Footnote], at: Int) -> Bool {
  at > 0
    and footnotes[at - 1].source == footnotes[at].source
    and (footnotes[at].pages != "" or footnotes[at - 1].pages == "")
}

// A full or a short note holds that form of its own source, with its own pages.
spec fn has_its_citation(note: Note, footnote: Footnote, citations: [Citations]) -> Bool {
  if note.mention is :repeated { return true }
  wanted = Use { form: if note.mention is :full { :full } else { :short }, pages: footnote.pages }
  footnote.source < citations.size and citations[footnote.source].lines.get(wanted) == note.line
}

// A note prints the pages that it cites, unless it's a bare "Ibid." for the same pages as before.
spec fn gives_its_pages(note: Note, footnotes: [Footnote], at: Int, bare_ibid: Line) -> Bool {
  pages = footnotes[at].pages
  if note.mention is :repeated and at > 0 and footnotes[at - 1].pages == pages {
    note.line == bare_ibid
  } else {
    note.line.prints(pages)
  }
}

pub fn write(memo: Memo) -> Document {
  claim result.notes.size == memo.footnotes.size

  // The first mention of a source is in full, and no other is.
  claim every at, note in result.notes {
    (note.mention is :full) == is_first_mention(memo.footnotes, at)
  }

  // "Ibid." is used just where it's true, unless the house style would leave that note blank.
  claim every at, note in result.notes {
    (note.mention is :repeated)
      == (ibid_is_true(memo.footnotes, at)
        and not citation.write_repeated(memo.style, "").spans.is_empty())
  }

  claim every at, note in result.notes {
    has_its_citation(note, memo.footnotes[at], result.citations)
  }

  claim every at, note in result.notes {
    gives_its_pages(note, memo.footnotes, at, citation.write_repeated(memo.style, ""))
  }

  claim result.citations.size == memo.sources.size
  claim identical(result.citations, distinguish.write_all(memo))
  claim result.bibliography == list_cited(memo, result.citations)

  // Apart from "Ibid.", two notes that have the same text cite the same source.
  claim every at, note in result.notes {
    every other_at, other in result.notes {
      if note.mention is not :repeated
          and other.mention is not :repeated
          and note.line.plain() == other.line.plain() {
        memo.footnotes[at].source == memo.footnotes[other_at].source
      }
    }
  }

  citations = distinguish.write_all(memo)
  var notes = List<Note>()
  for at, mention in choose_mentions(memo.footnotes, uses_ibid: citation.can_repeat(memo.style)) {
    invariant notes.size == at

    footnote = memo.footnotes[at]
    line = match mention {
      :full => citations[footnote.source].lines[Use { form: :full, pages: footnote.pages }]
      :short => citations[footnote.source].lines[Use { form: :short, pages: footnote.pages }]
      :repeated => {
        has_same_pages = memo.footnotes[at - 1].pages == footnote.pages
        citation.write_repeated(memo.style, if has_same_pages { "" } else { footnote.pages })
      }
    }

    notes.push(Note { mention, line })
  }

  Document { notes, bibliography: list_cited(memo, citations), citations }
}

fn choose_mentions(footnotes: [Footnote], uses_ibid: Bool) -> List<Mention> {
  claim result.size == footnotes.size
  claim every at, mention in result { (mention is :full) == is_first_mention(footnotes, at) }
  claim every at, mention in result {
    (mention is :repeated) == (uses_ibid and ibid_is_true(footnotes, at))
  }

  var mentions = List<Mention>(), seen = Set<Size>()
  for at, footnote in footnotes {
    invariant every earlier in 0..at { seen.has(footnotes[earlier].source) }
    invariant every source in seen {
      any earlier in 0..at { footnotes[earlier].source == source }
    }

    invariant mentions.size == at

    if not seen.has(footnote.source) {
      mentions.push(:full)
    } else if uses_ibid and can_follow_as_ibid(footnotes[at - 1], footnote) {
      mentions.push(:repeated)
    } else {
      mentions.push(:short)
    }

    seen.add(footnote.source)
  }

  mentions
}

fn can_follow_as_ibid(previous: Footnote, footnote: Footnote) -> Bool {
  widens_to_whole_source = footnote.pages.is_empty() and not previous.pages.is_empty()
  previous.source == footnote.source and not widens_to_whole_source
}

fn list_cited(memo: Memo, citations: [Citations]) -> List<Entry> {
  // Each cited source is listed once, and no other is.
  claim every footnote in memo.footnotes { result.any(entry => entry.source == footnote.source) }
  claim every entry in result {
    memo.footnotes.any(footnote => footnote.source == entry.source)
  }

  claim result.all_distinct(entry => entry.source)

  // Each entry is its own source's, and they're in alphabetical order.
  claim every entry in result {
    citations[entry.source].lines.get(Use { form: :bibliography }) == entry.line
      and entry.key.0 == citation.filing_key(
        memo.style,
        memo.sources[entry.source],
        citations[entry.source].distinction,
      )
      and entry.key.1 == alphabet.key(entry.line.plain())
  }

  claim every at in 1..result.size { result[at - 1].key <= result[at].key }

  cited = Set.of(memo.footnotes.map(footnote => footnote.source))
  entries = cited.keys().map(source => {
    line = citations[source].lines[Use { form: :bibliography }]
    filed = citation.filing_key(memo.style, memo.sources[source], citations[source].distinction)
    Entry { source, line, key: (filed, alphabet.key(line.plain())) }
  })

  entries.sorted_by(entry => entry.key)
}
