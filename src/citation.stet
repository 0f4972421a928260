// Writes one source in the house style.
import ./layout { Values }
import ./source { Source }
import ./style { Form, Style }
import ./typeset { Line }
import ./wording

// `pages` is empty for a citation of the whole source.
pub fn write(style: Style, source: Source, form: Form, pages: Str) -> Line {
  var values = values_of(source)
  values[:pages] = pages
  typeset.render(style.pattern_of(:named(source.kind, form)), values)
}

// The result is empty if the house style has no such form.
pub fn write_repeated(style: Style, pages: Str) -> Line {
  typeset.render(style.pattern_of(:repeated), Map.of_pairs([(:pages, pages)]))
}

fn values_of(source: Source) -> Values {
  var values: Values = Map()
  for field in source.kind.fields() { values[:field(field)] = source.get(field) }

  authors = source.get(:authors)
  values[:field(:authors)] = wording.full_names(authors)
  values[:authors_inverted] = wording.inverted_names(authors)
  values[:surnames] = wording.surnames(authors)
  if not source.has(:short_title) {
    values[:field(:short_title)] = wording.shorten_title(source.get(:title))
  }

  values
}
