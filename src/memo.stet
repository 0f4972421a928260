// All that the researcher has entered: the sources, the footnotes in order, and the house style.
import ./signal { Signal }
import ./source { Source, are_different, is_complete }
import ./style { Style }

// One citation, as it was entered. `source` is a position in the memo's sources. `pages` is empty
// if the whole source is cited. `remark` is what prints between the parentheses, or empty for none.
pub data Cite { source: Size, pages: Text = "", signal: Signal? = none, remark: Text = "" }

pub data Footnote { cites: List<Cite> }

pub fn Footnote.has_source(self, source: Size) -> Bool { @cites.any(cite => cite.source == source) }

fn Footnote.is_valid(self, source_count: Size) -> Bool {
  not @cites.is_empty() and @cites.all(cite => cite.source < source_count)
}

// Where a citation stands: the position of its footnote, and its own position in that.
pub data Position { footnote: Size, cite: Size = 0 }

pub type Memo {
  pub readonly sources: List<Source>,
  pub readonly footnotes: List<Footnote>,
  pub style: Style,
}
  // Every footnote has a citation, and every citation's source is in the memo.
  claim every footnote in @footnotes { footnote.cites.size > 0 }
  claim every footnote in @footnotes {
    every cite in footnote.cites { cite.source < @sources.size }
  }

  // Every source is complete, and no document is entered twice.
  claim every entered in @sources { is_complete(entered) }
  claim every later in 0..@sources.size {
    every earlier in 0..later { are_different(@sources[earlier], @sources[later]) }
  }

pub fn Memo.new() -> Memo { Memo { sources: [], footnotes: [], style: Style.standard() } }

pub type SourceRefusal = incomplete(source.Problem) | duplicate_of(Size)

pub fn SourceRefusal.message(self) -> Text {
  match self {
    :incomplete(problem) => problem.message()
    :duplicate_of(index) => "This is already entered, as source {index + 1}."
  }
}

fn Memo.check_source(self, entered: Source, replacing: Size?) {
  if entered.problem() is some(problem) { fail SourceRefusal.incomplete(problem) }
  for index, other in @sources {
    if replacing != index and other.is_same_document(entered) {
      fail SourceRefusal.duplicate_of(index)
    }
  }
}

pub fn Memo.add_source(edit self, take entered: Source) {
  // A new source never replaces another, however alike they are.
  claim @sources == if succeeds { old @sources + [entered] } else { old @sources }
  claim @footnotes == old @footnotes

  // A complete source is refused only if that very document is already here.
  claim succeeds
    == (is_complete(entered) and every other in old @sources { are_different(other, entered) })

  @check_source(entered, replacing: none)
  @sources.push(entered)
}

pub fn Memo.replace_source(edit self, index: Size, take entered: Source) {
  require index < @sources.size

  // Editing a source changes that one alone, and a refused edit changes none.
  claim @sources
    == if succeeds { (old @sources).with_item_at(index, entered) } else { old @sources }
  claim @footnotes == old @footnotes

  // An edit is refused only if it leaves the source incomplete, or makes it the same as another.
  claim succeeds
    == (is_complete(entered)
      and every at, other in old @sources { at == index or are_different(other, entered) })

  @check_source(entered, replacing: index)
  @sources[index] = entered
}

pub data StillCited { footnote: Size }

pub fn Memo.first_footnote_citing(self, index: Size) -> Size? {
  @footnotes.find_where(footnote => footnote.has_source(index))
}

pub fn Memo.remove_source(edit self, index: Size) {
  require index < @sources.size

  claim fails == (old @footnotes).any(footnote => footnote.has_source(index))
  claim @sources == if succeeds { (old @sources).without(index) } else { old @sources }

  // Each citation is still of the same document, and is otherwise unchanged.
  claim @footnotes.size == old @footnotes.size
  claim every at, footnote in @footnotes {
    before = (old @footnotes)[at].cites
    footnote.cites.size == before.size and every nth, cite in footnote.cites {
      @sources[cite.source] == (old @sources)[before[nth].source]
        and cite == Cite { ..before[nth], source: cite.source }
    }
  }

  if @first_footnote_citing(index) is some(footnote) { fail StillCited { footnote } }
  @footnotes = @footnotes.map(footnote => Footnote {
    cites: footnote.cites.map(cite => {
      if cite.source > index { Cite { ..cite, source: cite.source - 1 } } else { cite }
    }),
  })

  @sources.remove(index)
}

pub fn Memo.insert_footnote(edit self, at: Size, take footnote: Footnote) {
  require at <= @footnotes.size, footnote.is_valid(@sources.size)

  // The other footnotes keep their citations and their order.
  claim @footnotes == (old @footnotes)[..at] + [footnote] + (old @footnotes)[at..]
  claim @sources == old @sources

  @footnotes.insert(at, footnote)
}

pub fn Memo.remove_footnote(edit self, at: Size) {
  require at < @footnotes.size

  claim @footnotes == (old @footnotes).without(at) and @sources == old @sources

  @footnotes.remove(at)
}

pub fn Memo.move_footnote(edit self, from: Size, to: Size) {
  require from < @footnotes.size, to < @footnotes.size

  // The footnote arrives unchanged, and the others keep their order.
  claim @footnotes.size == old @footnotes.size and @footnotes[to] == (old @footnotes)[from]
  claim @footnotes.without(to) == (old @footnotes).without(from) and @sources == old @sources

  moved = @footnotes.remove(from)
  @footnotes.insert(to, moved)
}

// Where each citation stands, in reading order.
pub fn Memo.positions(self) -> List<Position> {
  var positions = List<Position>()
  for at, footnote in @footnotes {
    for cite in 0..footnote.cites.size { positions.push(Position { footnote: at, cite }) }
  }

  positions
}

fn Memo.has_cite(self, at: Position) -> Bool {
  at.footnote < @footnotes.size and at.cite < @footnotes[at.footnote].cites.size
}

// The sources and every other footnote are as they were.
spec fn differs_only_in(footnote: Int, before: Memo, after: Memo) -> Bool {
  after.sources == before.sources
    and after.footnotes.size == before.footnotes.size
    and every at, other in after.footnotes { at == footnote or other == before.footnotes[at] }
}

pub fn Memo.add_cite(edit self, footnote: Size, take cite: Cite) {
  require footnote < @footnotes.size, cite.source < @sources.size

  claim @footnotes[footnote].cites == (old @footnotes)[footnote].cites + [cite]
  claim differs_only_in(footnote, old self, self)

  @footnotes[footnote].cites.push(cite)
}

pub fn Memo.replace_cite(edit self, at: Position, take cite: Cite) {
  require @has_cite(at), cite.source < @sources.size

  // Editing a citation changes that one alone.
  claim @footnotes[at.footnote].cites
    == (old @footnotes)[at.footnote].cites.with_item_at(at.cite, cite)
  claim differs_only_in(at.footnote, old self, self)

  @footnotes[at.footnote].cites[at.cite] = cite
}

// A footnote's only citation is removed by removing the footnote.
pub fn Memo.remove_cite(edit self, at: Position) {
  require @has_cite(at), @footnotes[at.footnote].cites.size > 1

  claim @footnotes[at.footnote].cites == (old @footnotes)[at.footnote].cites.without(at.cite)
  claim differs_only_in(at.footnote, old self, self)

  @footnotes[at.footnote].cites.remove(at.cite)
}

// `to` is a position in the same footnote.
pub fn Memo.move_cite(edit self, from: Position, to: Size) {
  require @has_cite(from), to < @footnotes[from.footnote].cites.size

  // The citation arrives unchanged, and the others keep their order.
  spec before = (old @footnotes)[from.footnote].cites
  claim @footnotes[from.footnote].cites[to] == before[from.cite]
  claim @footnotes[from.footnote].cites.without(to) == before.without(from.cite)
  claim differs_only_in(from.footnote, old self, self)

  edit cites = @footnotes[from.footnote].cites
  moved = cites.remove(from.cite)
  cites.insert(to, moved)
}
