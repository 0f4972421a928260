// Finds the shortened titles that could be taken for another source's title. A source's rivals are
// those whose titles begin with its short one.
import unicode
import ./alphabet
import ./citation { Distinction }
import ./memo { Memo }
import ./reading { reading }
import ./source { Field, Source }
import ./style { Form, Style }
import ./titles { is_article }

// A source, with its position in the memo and how its titles read. `short` is the words of its
// short title, run together.
type Candidate {
  index: Size,
  source: read Source,
  distinction: read Distinction,
  words: List<Text>,
  short: Text,
}

fn Candidate.new(index: Size, source: Source, distinction: Distinction) -> Candidate {
  words = title_words(source.get(:title))
  short = title_words(citation.short_title(source)).join("")
  Candidate { index, source, distinction, words, short }
}

fn Candidate.is_shortened(self) -> Bool {
  @source.has(:title) and not @distinction.details.has(:title) and @short != @words.join("")
}

// Returns the positions of the sources whose titles have to be written out. `distinctions` has an
// item for each of the memo's sources.
pub fn find(memo: Memo, distinctions: [Distinction]) -> Set<Size> {
  candidates = List.filled_by(memo.sources.size, index => {
    Candidate(index, memo.sources[index], distinctions[index])
  })

  // Many sources may have one short title, as the statements at a hearing do. Their rivals are
  // found and cited just once for them all.
  groups = candidates
    .filter(candidate => candidate.is_shortened())
    .group_by(candidate => (candidate.short, candidate.distinction.details))

  var unclear = Set<Size>()
  for (short, _), group in groups {
    rivals = candidates.filter(candidate => begins_with(candidate.words, short))
    if not group.any(candidate => rivals.any(rival => rival.index != candidate.index)) { continue }
    for form in Form.all {
      unclear.extend(find_in_form(memo.style, form, group, rivals))
    }
  }

  unclear
}

// The sources in `group` have one short title, and show the same details.
fn find_in_form(style: Style, form: Form, group: [Candidate], rivals: [Candidate]) -> List<Size> {
  at_risk = group.filter(candidate => citation.relies_on_short_title(style, candidate.source, form))
  details = at_risk.first()?.distinction.details else return []
  by_rest = rivals.group_by(rival => rival.rest_of_citation(style, form, details))
  at_risk.filter_map(candidate => {
    alike = try by_rest.get(candidate.rest_of_citation(style, form, details))
    if alike.any(rival => candidate.needs_title_against(rival)) { candidate.index } else { none }
  })
}

// The full title is no help against a twin, which has that title too, and is already told apart by
// a detail that this source lacks.
fn Candidate.needs_title_against(self, rival: Candidate) -> Bool {
  is_twin = rival.words == @words and rival.distinction.details.any(field => not @source.has(field))
  rival.index != @index and not is_twin
}

// Every source is given this title, so that only the rest of two citations can differ. A blank one
// wouldn't do, since it would take its words with it, and might have a name put in its place.
const stand_in_title = "title"

// How the source's citation would read apart from its title, if it showed just these details.
fn Candidate.rest_of_citation(self, style: Style, form: Form, details: [Field]) -> Text {
  var retitled = copy @source
  for field in [Field.title, :short_title] { retitled.set(field, stand_in_title) }
  shown = Distinction { details, letter: @distinction.letter }
  reading(citation.write(style, retitled, form, "", shown).plain())
}

// How each word reads, from the first that isn't an article.
fn title_words(title: Str) -> List<Text> {
  words = unicode
    .split_where(title.replace("...", " "), char => alphabet.breaks_word(char))
    .map(word => reading(word))
    .filter(word => word != "")
  words[words.find_where(word => not is_article(word)) else 0..]
}

// `start` is some words run together, so that "Nonprofit" matches "Non-Profit".
fn begins_with(words: [Text], start: Str) -> Bool {
  var rest = start
  for word in words {
    rest = rest.strip_prefix(word) else return false
    if rest.is_empty() { return true }
  }

  false
}
