// Tells similar sources apart. `propose` looks for the details that a reader needs. Whatever was
// proposed, `write_all` then makes sure that sessions and versions are named, and that no
// citation is shared.
import ./bills
import ./citation { Distinction }
import ./memo { Memo }
import ./reading { reading }
import ./source { Field, Source }
import ./style { Form, Style }
import ./typeset { Line }
import ./unclear_titles

// One way in which a memo may cite a source. It `is_followed` if it isn't the last in its footnote.
pub data Use { form: Form, pages: Text = "", remark: Text = "", is_followed: Bool = false }

fn Use.is_unended(self) -> Bool { @is_followed or @remark != "" }

// What comes before a remark ends as it would before a semicolon.
fn Use.before_remark(self) -> Use {
  Use { form: @form, pages: @pages, is_followed: @is_unended() }
}

// Every citation of one source that the memo can need, in any order of its footnotes. One that has
// a remark is here both with it and without.
pub data Citations { distinction: Distinction, lines: Map<Use, Line> }

fn Citations.new(
  style: Style,
  source: Source,
  needed: [Use],
  take distinction: Distinction,
) -> Citations {
  claim every use, line in result.lines {
    line == write_use(style, source, use, result.distinction)
  }

  claim every use, _ in result.lines { result.lines.has(use.before_remark()) }
  claim print_their_pages(result)
  claim result.distinction == distinction
  claim every field in distinction.details {
    if source.kind is :bill and field is :session | :version {
      all_print(result, source.get(field))
    }
  }

  var lines = Map<Use, Line>()
  for use in needed {
    lines[use] = write_use(style, source, use, distinction)
    if use.remark != "" {
      lines[use.before_remark()] = write_use(style, source, use.before_remark(), distinction)
    }
  }

  Citations { distinction, lines }
}

// The citation of the whole source, as it would stand alone, with no pages and no remark.
pub fn Citations.whole(self, form: Form) -> read Line { @lines[Use { form }] }

fn write_use(style: Style, source: Source, use: Use, distinction: Distinction) -> Line {
  claim {
    rest = citation.write(
      style,
      source,
      use.form,
      use.pages,
      distinction,
      use.is_followed or use.remark != "",
    )
    result == citation.with_remark(
      style,
      :named(source.kind, use.form),
      rest,
      use.remark,
      use.is_followed,
    )
  }

  claim use.form is :bibliography or result.prints(use.pages)
  claim every field in distinction.details {
    if source.kind is :bill and field is :session | :version { result.prints(source.get(field)) }
  }

  line = citation.write(style, source, use.form, use.pages, distinction, use.is_unended())
  citation.with_remark(style, :named(source.kind, use.form), line, use.remark, use.is_followed)
}

pub spec fn print_their_pages(citations: Citations) -> Bool {
  every use, line in citations.lines { use.form is :bibliography or line.prints(use.pages) }
}

spec fn all_print(citations: Citations, detail: Str) -> Bool {
  every _, line in citations.lines { line.prints(detail) }
}

pub spec fn share_nothing(one: Citations, other: Citations) -> Bool {
  every _, mine in one.lines {
    every _, theirs in other.lines { mine.plain() != theirs.plain() }
  }
}

// Returns the citations of each source, in the order of the memo's sources. They're compared with
// their pages, since "Budget" at page 2024 would read like the whole of "Budget, 2024", and for the
// same reason with their remarks.
pub fn write_all(memo: Memo) -> List<Citations> {
  claim result.size == memo.sources.size

  // Two different sources never share a citation.
  claim every later in 0..result.size {
    every earlier in 0..later { share_nothing(result[earlier], result[later]) }
  }

  // That covers what's before a remark too, so a remark is never all that tells two apart.
  claim every citations in result {
    every use, _ in citations.lines { citations.lines.has(use.before_remark()) }
  }

  // Every citation of a bill names its version, if the memo has another.
  claim every index, citations in result {
    if memo.sources.any(other => bills.are_versions(memo.sources[index], other)) {
      all_print(citations, memo.sources[index].get(:version))
    }
  }

  // Every citation of a bill names its session, if another session has a bill with its number.
  claim every index, citations in result {
    if memo.sources.any(other => bills.are_from_two_sessions(memo.sources[index], other)) {
      all_print(citations, memo.sources[index].get(:session))
    }
  }

  // Each one is what the house style makes of its source.
  claim every index, citations in result {
    every use, line in citations.lines {
      line == write_use(memo.style, memo.sources[index], use, citations.distinction)
    }
  }

  claim every citations in result { print_their_pages(citations) }

  needed = uses_by_source(memo)
  has_other_version = bills.find_versions(memo.sources)
  has_other_session = bills.find_sessions(memo.sources)
  var settled = List<Citations>(), taken = Set<Text>()
  for index, proposal in propose(memo, needed) {
    invariant every earlier in settled {
      every _, line in earlier.lines { taken.has(reading(line.plain())) }
    }

    invariant settled.size == index

    source = memo.sources[index]
    var distinction = proposal
    if has_other_session[index] { distinction.add(:session) }
    if has_other_version[index] { distinction.add(:version) }
    var citations = Citations(memo.style, source, needed[index], distinction)
    while citations.lines.any((_, line) => taken.has(reading(line.plain()))) {
      invariant if has_other_session[index] {
        citations.distinction.details.has(:session) and all_print(citations, source.get(:session))
      }

      invariant if has_other_version[index] {
        citations.distinction.details.has(:version) and all_print(citations, source.get(:version))
      }

      next = with_letter(citations.distinction, citations.distinction.letter + 1)
      citations = Citations(memo.style, source, needed[index], next)
    }

    for _, line in citations.lines { taken.add(reading(line.plain())) }
    settled.push(citations)
  }

  settled
}

fn with_letter(take distinction: Distinction, letter: Size) -> Distinction {
  distinction.add(:year)
  Distinction { ..distinction, letter }
}

fn uses_by_source(memo: Memo) -> List<List<Use>> {
  var needed = List.filled(memo.sources.size, Set.of(Form.all.map(form => Use { form })))
  for footnote in memo.footnotes {
    for nth, cite in footnote.cites {
      is_followed = nth + 1 < footnote.cites.size
      for form in [Form.full, :short] {
        needed[cite.source].add(Use { form, pages: cite.pages, remark: cite.remark, is_followed })
      }
    }
  }

  needed.map(distinct_uses => distinct_uses.keys())
}

// Each round gives every group of similar sources one more detail, or letters if none would help.
// Short titles are looked at only once that's done, since a detail may be all that one needs.
fn propose(memo: Memo, needed: [List<Use>]) -> List<Distinction> {
  claim result.size == memo.sources.size

  var drafts = List.filled_by(memo.sources.size, index => {
    Draft(memo.style, memo.sources[index], needed[index], Distinction {})
  })

  loop {
    var changes = next_distinctions(memo.sources, drafts)
    if changes.is_empty() { changes = titles_written_out(memo, drafts) }
    if changes.is_empty() { return drafts.map(draft => draft.distinction) }
    for index, distinction in changes {
      drafts[index] = Draft(memo.style, memo.sources[index], needed[index], distinction)
    }
  }
}

// Two sources are similar if they have one of their `readings` in common. `likeness` is among them.
type Draft { distinction: Distinction, likeness: Text, readings: Set<Text> }

fn Draft.new(style: Style, source: Source, needed: [Use], distinction: Distinction) -> Draft {
  citations = Citations(style, source, needed, distinction)
  var readings = Set.of(citations.lines.map((_, line) => reading(line.plain())))
  own_likeness = likeness(source, distinction)
  readings.add(own_likeness)
  Draft { distinction, likeness: own_likeness, readings }
}

const other_likeness_fields: List<Field> = [:authors, :body, :title]

// Sources that have one likeness can be confused even when their citations differ.
fn likeness(source: Source, distinction: Distinction) -> Text {
  fields = if source.kind is :bill { bills.likeness_fields } else { other_likeness_fields }
  parts = (fields + distinction.details).map(field => reading(source.get(field)))
  "{source.kind.name}/{parts.join("/")}/{distinction.letter}"
}

// Returns the positions of the sources in each group that share a reading. A source brings along
// all that have its likeness. If it alone gained a detail, its likeness would no longer match
// theirs, though that detail may not tell them apart.
fn similar_groups(drafts: [Draft]) -> List<List<Size>> {
  var readers = Map<Text, List<Size>>()
  for index, draft in drafts {
    for text in draft.readings { readers.get_or_insert(text, []).push(index) }
  }

  readers.values().filter(group => group.size > 1).map(group => {
    likenesses = Set.of(group.map(index => drafts[index].likeness)).keys()
    likenesses.flat_map(shared => readers[shared]).sorted()
  })
}

// A distinction only gains details, and gets a letter once, so the rounds come to an end.
fn next_distinctions(sources: [Source], drafts: [Draft]) -> Map<Size, Distinction> {
  var changes = Map<Size, Distinction>(), waiting = Set<Size>()

  // Groups can overlap. The largest goes first, so that all its members get the same detail,
  // and any other group that they're in waits for the next round.
  for group in similar_groups(drafts).sorted_by(members => -members.size) {
    if group.any(index => waiting.has(index)) { continue }

    current = group.map(index => drafts[index].distinction)
    detail = telling_detail(group.map(index => sources[index]), current)
    for position, index in group {
      var next = current[position]
      if detail is some(field) {
        if sources[index].has(field) { next.add(field) }
      } else if next.letter == 0 {
        next = with_letter(next, position + 1)
      }

      if next != current[position] { changes[index] = next }
    }

    if group.any(index => changes.has(index)) { waiting.extend(group) }
  }

  changes
}

// The fields that can tell sources apart unless they're all bills, in the order that they're tried.
const other_details: List<Field> = [
  :title,
  :year,
  :authors,
  :body,
  :number,
  :committee,
  :witness,
  :journal,
  :date,
  :legislature,
  :volume,
  :issue,
  :page_range,
]

// Returns a field that these sources differ in and don't yet show, if possible one that all have.
fn telling_detail(similar: [Source], shown: [Distinction]) -> Field? {
  fields = if similar.all(source => source.kind is :bill) { bills.details } else { other_details }
  var partial: Field? = none
  for field in fields {
    var readings = Set<Text>(), is_new = false
    for position, source in similar {
      readings.add(reading(source.get(field)))
      if source.has(field) and not shown[position].details.has(field) { is_new = true }
    }

    if readings.size == 1 or not is_new { continue }
    if similar.all(source => source.has(field)) { return field }
    partial = partial else field
  }

  partial
}

// Gives its full title to each source whose short title could be taken for another's title.
fn titles_written_out(memo: Memo, drafts: [Draft]) -> Map<Size, Distinction> {
  var changes = Map<Size, Distinction>()
  for index in unclear_titles.find(memo, drafts.map(draft => draft.distinction)) {
    changes.get_or_insert(index, drafts[index].distinction).add(:title)
  }

  changes
}
