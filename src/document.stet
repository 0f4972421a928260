// Writes a memo's notes and its bibliography. They're worked out afresh from the order of the
// footnotes, so nothing that an earlier order decided can linger.
import ./alphabet
import ./citation
import ./distinguish { Citations, Use }
import ./memo { Cite, Footnote, Memo }
import ./style { Style }
import ./typeset { Line }

pub type Mention = full | short | repeated

// One citation in a note. `line` is what follows its signal, and includes its remark.
pub data Part { mention: Mention, signal: Line?, line: Line }

pub fn Part.with_signal(self) -> Line {
  claim result.plain().bytes
    == if @signal is some(signal) {
      signal.plain().bytes + " ".bytes + @line.plain().bytes
    } else {
      @line.plain().bytes
    }

  if @signal is some(signal) { typeset.join([signal, @line], " ") } else { @line }
}

pub type Note { pub readonly parts: List<Part>, pub readonly line: Line }
  // The text is each citation once, in order, behind its own signal.
  claim @line == typeset.join(@parts.map(part => part.with_signal()), "; ")

fn Note.new(take parts: List<Part>) -> Note {
  // Joining adds no stray punctuation.
  claim if parts.size > 0 and every part in parts { part.with_signal().is_clean() } {
    result.line.is_clean()
  }

  Note { line: typeset.join(parts.map(part => part.with_signal()), "; "), parts }
}

// One citation as it stands in the note, from its signal to its semicolon or its period.
pub fn Note.excerpt(self, nth: Size) -> Line {
  var line = @parts[nth].with_signal()
  if nth + 1 < @parts.size { line.add_upright(";") }
  line
}

// The second part of `key` orders entries that differ only in a title's article.
pub data Entry { source: Size, line: Line, key: (Text, Text) }

// `citations` has an item for each source, and `notes` has one for each footnote.
pub data Document { citations: List<Citations>, notes: List<Note>, bibliography: List<Entry> }

spec fn is_first_mention(footnotes: [Footnote], at: Int, nth: Int) -> Bool {
  source = footnotes[at].cites[nth].source
  (every earlier in 0..at { not footnotes[earlier].has_source(source) })
    and every earlier in 0..nth { footnotes[at].cites[earlier].source != source }
}

// "Ibid." opens a note, and means the only citation of the note before: its source, and its pages
// too unless it gives others.
spec fn ibid_is_true(footnotes: [Footnote], at: Int, nth: Int) -> Bool {
  if at == 0 or nth != 0 or footnotes[at - 1].cites.size != 1 { return false }
  (previous, cite) = (footnotes[at - 1].cites[0], footnotes[at].cites[0])
  previous.source == cite.source and (cite.pages != "" or previous.pages == "")
}

// A full or a short part holds that form of its own source, with its own pages and its own remark.
// Only the last has its pattern's ending.
spec fn has_its_citation(part: Part, cites: [Cite], nth: Int, citations: [Citations]) -> Bool {
  if part.mention is :repeated { return true }
  wanted = Use {
    form: if part.mention is :full { :full } else { :short },
    pages: cites[nth].pages,
    remark: cites[nth].remark,
    is_followed: nth != cites.size - 1,
  }

  cites[nth].source < citations.size and citations[cites[nth].source].lines.get(wanted) == part.line
}

// A part prints the pages that it cites, unless it's a bare "Ibid." for the same pages as before.
spec fn gives_its_pages(
  part: Part,
  footnotes: [Footnote],
  at: Int,
  nth: Int,
  bare_ibid: Line,
) -> Bool {
  pages = footnotes[at].cites[nth].pages
  if part.mention is :repeated
      and at > 0
      and footnotes[at - 1].cites is [only]
      and only.pages == pages {
    part.line == bare_ibid
  } else {
    part.line.prints(pages)
  }
}

pub fn write(memo: Memo) -> Document {
  // A note has a part for each of its footnote's citations.
  claim result.notes.size == memo.footnotes.size
  claim every at, note in result.notes { note.parts.size == memo.footnotes[at].cites.size }

  // The first mention of a source is in full, and no other is.
  claim every at, note in result.notes {
    every nth, part in note.parts {
      (part.mention is :full) == is_first_mention(memo.footnotes, at, nth)
    }
  }

  // "Ibid." is used just where it's true, unless the house style would leave that note blank.
  claim every at, note in result.notes {
    every nth, part in note.parts {
      (part.mention is :repeated)
        == (ibid_is_true(memo.footnotes, at, nth)
          and not citation.write_repeated(memo.style, "").spans.is_empty())
    }
  }

  claim every at, note in result.notes {
    every nth, part in note.parts {
      has_its_citation(part, memo.footnotes[at].cites, nth, result.citations)
    }
  }

  claim every at, note in result.notes {
    every nth, part in note.parts {
      cites = memo.footnotes[at].cites
      bare_ibid = write_ibid(memo.style, cites[nth], "", is_followed: nth + 1 < cites.size)
      gives_its_pages(part, memo.footnotes, at, nth, bare_ibid)
    }
  }

  // "Ibid." has its own citation's remark, and never the one before.
  claim every at, note in result.notes {
    every nth, part in note.parts {
      cites = memo.footnotes[at].cites
      part.mention is not :repeated
        or part.line == write_ibid(memo.style, cites[nth], "", nth + 1 < cites.size)
        or part.line == write_ibid(memo.style, cites[nth], cites[nth].pages, nth + 1 < cites.size)
    }
  }

  // Each citation has its own signal, or none.
  claim every at, note in result.notes {
    every nth, part in note.parts {
      if memo.footnotes[at].cites[nth].signal is some(signal) {
        part.signal == citation.write_signal(memo.style, signal, opens_footnote: nth == 0)
      } else {
        part.signal is none
      }
    }
  }

  claim result.citations.size == memo.sources.size
  claim identical(result.citations, distinguish.write_all(memo))
  claim result.bibliography == list_cited(memo, result.citations)

  // Apart from "Ibid.", two citations that have the same text cite the same source.
  claim every at, note in result.notes {
    every other_at, other in result.notes {
      every nth, part in note.parts {
        every other_nth, other_part in other.parts {
          if part.mention is not :repeated
              and other_part.mention is not :repeated
              and part.line.plain() == other_part.line.plain() {
            memo.footnotes[at].cites[nth].source == memo.footnotes[other_at].cites[other_nth].source
          }
        }
      }
    }
  }

  citations = distinguish.write_all(memo)
  prove every one in 0..citations.size {
    every other in 0..citations.size {
      one == other or distinguish.share_nothing(citations[one], citations[other])
    }
  }

  var notes = List<Note>()
  for at, mentions in choose_mentions(memo.footnotes, uses_ibid: citation.can_repeat(memo.style)) {
    invariant notes.size == at

    parts =
      List.filled_by(mentions.size, nth => write_part(memo, citations, at, nth, mentions[nth]))
    notes.push(Note(parts))
  }

  prove every at, note in notes {
    every nth, part in note.parts {
      part.mention is :repeated
        or any _, line in citations[memo.footnotes[at].cites[nth].source].lines {
          line == part.line
        }
    }
  }

  Document { notes, bibliography: list_cited(memo, citations), citations }
}

fn write_part(memo: Memo, citations: [Citations], at: Size, nth: Size, mention: Mention) -> Part {
  claim result.mention == mention
    and has_its_citation(result, memo.footnotes[at].cites, nth, citations)
  claim if (every own in citations { distinguish.print_their_pages(own) })
      and (mention is not :repeated
        or (citation.can_repeat(memo.style) and ibid_is_true(memo.footnotes, at, nth))) {
    cites = memo.footnotes[at].cites
    bare_ibid = write_ibid(memo.style, cites[nth], "", is_followed: nth + 1 < cites.size)
    gives_its_pages(result, memo.footnotes, at, nth, bare_ibid)
  }

  cite = memo.footnotes[at].cites[nth]
  is_followed = nth + 1 < memo.footnotes[at].cites.size
  line = match mention {
    :full | :short => citations[cite.source].lines[
      Use {
        form: if mention is :full { :full } else { :short },
        pages: cite.pages,
        remark: cite.remark,
        is_followed,
      }
    ]
    :repeated => {
      has_same_pages = memo.footnotes[at - 1].cites[0].pages == cite.pages
      pages = if has_same_pages { "" } else { cite.pages[..] }
      write_ibid(memo.style, cite, pages, is_followed)
    }
  }

  signal =
    cite.signal.map(which => citation.write_signal(memo.style, which, opens_footnote: nth == 0))
  Part { mention, signal, line }
}

fn write_ibid(style: Style, cite: Cite, pages: Str, is_followed: Bool) -> Line {
  claim if citation.can_repeat(style) { result.prints(pages) }
  claim {
    rest = citation.write_repeated(
      style,
      pages,
      is_followed or cite.remark != "",
      cite.signal is not none,
    )
    result == citation.with_remark(style, :repeated, rest, cite.remark, is_followed)
  }

  is_unended = is_followed or cite.remark != ""
  line = citation.write_repeated(style, pages, is_unended, has_signal: cite.signal is not none)
  citation.with_remark(style, :repeated, line, cite.remark, is_followed)
}

spec fn are_right(mentions: [Mention], footnotes: [Footnote], at: Int, uses_ibid: Bool) -> Bool {
  every nth, mention in mentions {
    (mention is :full) == is_first_mention(footnotes, at, nth)
      and (mention is :repeated) == (uses_ibid and ibid_is_true(footnotes, at, nth))
  }
}

// Returns a mention for each citation of each footnote.
fn choose_mentions(footnotes: [Footnote], uses_ibid: Bool) -> List<List<Mention>> {
  claim result.size == footnotes.size
  claim every at, mentions in result { mentions.size == footnotes[at].cites.size }
  claim every at, mentions in result { are_right(mentions, footnotes, at, uses_ibid) }

  var chosen = List<List<Mention>>(), seen = Set<Size>()
  for at, footnote in footnotes {
    invariant chosen.size == at
    invariant every source: Size {
      seen.has(source) == any earlier in 0..at { footnotes[earlier].has_source(source) }
    }

    invariant every done, mentions in chosen {
      mentions.size == footnotes[done].cites.size
        and are_right(mentions, footnotes, done, uses_ibid)
    }

    var mentions = List<Mention>()
    spec seen_before = seen
    for nth, cite in footnote.cites {
      invariant mentions.size == nth and are_right(mentions, footnotes, at, uses_ibid)
      invariant every source: Size {
        seen.has(source)
          == (seen_before.has(source)
            or any earlier in 0..nth { footnote.cites[earlier].source == source })
      }

      if not seen.has(cite.source) {
        mentions.push(:full)
      } else if uses_ibid and nth == 0 and can_follow_as_ibid(footnotes[at - 1], cite) {
        mentions.push(:repeated)
      } else {
        mentions.push(:short)
      }

      seen.add(cite.source)
    }

    chosen.push(mentions)
  }

  chosen
}

fn can_follow_as_ibid(previous: Footnote, cite: Cite) -> Bool {
  [only] = previous.cites else return false
  widens_to_whole_source = cite.pages.is_empty() and not only.pages.is_empty()
  only.source == cite.source and not widens_to_whole_source
}

fn list_cited(memo: Memo, citations: [Citations]) -> List<Entry> {
  // Each cited source is listed once, and no other is.
  claim every footnote in memo.footnotes {
    every cite in footnote.cites { result.any(entry => entry.source == cite.source) }
  }

  claim every entry in result {
    memo.footnotes.any(footnote => footnote.has_source(entry.source))
  }

  claim result.all_distinct(entry => entry.source)

  // Each entry is its own source's, and they're in alphabetical order.
  claim every entry in result {
    citations[entry.source].lines.get(Use { form: :bibliography }) == entry.line
      and entry.key.0 == citation.filing_key(
        memo.style,
        memo.sources[entry.source],
        citations[entry.source].distinction,
      )
      and entry.key.1 == alphabet.key(entry.line.plain())
  }

  claim every at in 1..result.size { result[at - 1].key <= result[at].key }

  cited = Set.of(memo.footnotes.flat_map(footnote => footnote.cites.map(cite => cite.source)))
  entries = cited.keys().map(source => {
    line = citations[source].whole(:bibliography)
    filed = citation.filing_key(memo.style, memo.sources[source], citations[source].distinction)
    Entry { source, line, key: (filed, alphabet.key(line.plain())) }
  })

  entries.sorted_by(entry => entry.key)
}
