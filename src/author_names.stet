// The ways that a citation gives a source's authors.
import ./source { tidy }

// A name that has no comma, such as an organization's, is all surname.
type Name { surname: Text, given: Text, suffix: Text }

// Reads "Last, First; Last, First, Jr.".
fn parse_names(authors: Str) -> List<Name> {
  authors.split(';').map(name => tidy(name)).filter(name => not name.is_empty()).map(name => {
    (surname, rest) = name.cut(',')
    (given, suffix) = (rest else "").cut(',')
    Name { surname: tidy(surname), given: tidy(given), suffix: tidy(suffix else "") }
  })
}

fn Name.natural(self) -> Text { join_present([@given, @surname, @suffix], " ") }

fn Name.inverted(self) -> Text { join_present([@surname, @given, @suffix], ", ") }

fn join_present(parts: [Str], separator: Str) -> Text {
  parts.filter(part => not part.is_empty()).join(separator)
}

fn as_series(names: [Text]) -> Text {
  if names.size <= 2 { return names.join(" and ") }
  "{names[..names.size - 1].join(", ")}, and {names[names.size - 1]}"
}

pub fn full_names(authors: Str) -> Text {
  as_series(parse_names(authors).map(name => name.natural()))
}

// Only the first name is inverted, since it's the one that a bibliography is sorted by.
pub fn inverted_names(authors: Str) -> Text {
  names = parse_names(authors)
  first = names.first() else return ""
  others = names[1..].map(name => name.natural())
  if others is [second] and not first.given.is_empty() { return "{first.inverted()}, and {second}" }
  as_series([first.inverted()] + others)
}

pub fn surnames(authors: Str) -> Text {
  all = parse_names(authors).map(name => name.surname)
  if all.size > 2 { "{all[0]} et al." } else { as_series(all) }
}
