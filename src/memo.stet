// All that the researcher has entered: the sources, the footnotes in order, and the house style.
import ./source { Source, are_different, is_complete }
import ./style { Style }

// `source` is a position in the memo's sources. `pages` is empty if the whole source is cited.
pub data Footnote { source: Size, pages: Text = "" }

pub type Memo {
  pub readonly sources: List<Source>,
  pub readonly footnotes: List<Footnote>,
  pub style: Style,
}
  // Every footnote cites a source that's in the memo.
  claim every footnote in @footnotes { footnote.source < @sources.size }

  // Every source is complete, and no document is entered twice.
  claim every entered in @sources { is_complete(entered) }
  claim every later in 0..@sources.size {
    every earlier in 0..later { are_different(@sources[earlier], @sources[later]) }
  }

pub fn Memo.new() -> Memo { Memo { sources: [], footnotes: [], style: Style.standard() } }

pub type SourceRefusal = incomplete(source.Problem) | duplicate_of(Size)

pub fn SourceRefusal.message(self) -> Text {
  match self {
    :incomplete(problem) => problem.message()
    :duplicate_of(index) => "This is already entered, as source {index + 1}."
  }
}

fn Memo.check_source(self, entered: Source, replacing: Size?) {
  if entered.problem() is some(problem) { fail SourceRefusal.incomplete(problem) }
  for index, other in @sources {
    if replacing != index and other.is_same_document(entered) {
      fail SourceRefusal.duplicate_of(index)
    }
  }
}

pub fn Memo.add_source(edit self, take entered: Source) {
  // A new source never replaces another, however alike they are.
  claim @sources == if succeeds { old @sources + [entered] } else { old @sources }
  claim @footnotes == old @footnotes

  // A complete source is refused only if that very document is already here.
  claim succeeds
    == (is_complete(entered) and every other in old @sources { are_different(other, entered) })

  @check_source(entered, replacing: none)
  @sources.push(entered)
}

pub fn Memo.replace_source(edit self, index: Size, take entered: Source) {
  require index < @sources.size

  // Editing a source changes that one alone, and a refused edit changes none.
  claim @sources
    == if succeeds { (old @sources).with_item_at(index, entered) } else { old @sources }
  claim @footnotes == old @footnotes

  // An edit is refused only if it leaves the source incomplete, or makes it the same as another.
  claim succeeds
    == (is_complete(entered)
      and every at, other in old @sources { at == index or are_different(other, entered) })

  @check_source(entered, replacing: index)
  @sources[index] = entered
}

pub data StillCited { footnote: Size }

pub fn Memo.first_footnote_citing(self, index: Size) -> Size? {
  @footnotes.find_where(footnote => footnote.source == index)
}

pub fn Memo.remove_source(edit self, index: Size) {
  require index < @sources.size

  claim fails == (old @footnotes).any(footnote => footnote.source == index)
  claim @sources == if succeeds { (old @sources).without(index) } else { old @sources }

  // Each footnote still cites the same pages of the same document.
  claim @footnotes.size == old @footnotes.size
  claim every at, footnote in @footnotes {
    @sources[footnote.source] == (old @sources)[(old @footnotes)[at].source]
      and footnote.pages == (old @footnotes)[at].pages
  }

  if @first_footnote_citing(index) is some(footnote) { fail StillCited { footnote } }
  @footnotes = @footnotes.map(footnote => {
    if footnote.source > index {
      Footnote { ..footnote, source: footnote.source - 1 }
    } else {
      footnote
    }
  })

  @sources.remove(index)
}

pub fn Memo.insert_footnote(edit self, at: Size, take footnote: Footnote) {
  require at <= @footnotes.size, footnote.source < @sources.size

  // The other footnotes keep their sources, their pages and their order.
  claim @footnotes == (old @footnotes)[..at] + [footnote] + (old @footnotes)[at..]
  claim @sources == old @sources

  @footnotes.insert(at, footnote)
}

pub fn Memo.replace_footnote(edit self, at: Size, take footnote: Footnote) {
  require at < @footnotes.size, footnote.source < @sources.size

  // Editing a footnote changes that one alone.
  claim @footnotes == (old @footnotes).with_item_at(at, footnote) and @sources == old @sources

  @footnotes[at] = footnote
}

pub fn Memo.remove_footnote(edit self, at: Size) {
  require at < @footnotes.size

  claim @footnotes == (old @footnotes).without(at) and @sources == old @sources

  @footnotes.remove(at)
}

pub fn Memo.move_footnote(edit self, from: Size, to: Size) {
  require from < @footnotes.size, to < @footnotes.size

  // The footnote arrives unchanged, and the others keep their order.
  claim @footnotes.size == old @footnotes.size and @footnotes[to] == (old @footnotes)[from]
  claim @footnotes.without(to) == (old @footnotes).without(from) and @sources == old @sources

  moved = @footnotes.remove(from)
  @footnotes.insert(to, moved)
}
