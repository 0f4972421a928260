// The forms of names and titles that a citation derives from what was typed.
import ./source { tidy }

// A name that has no comma, such as an organization's, is all surname.
type Name { surname: Text, given: Text, suffix: Text }

// Reads "Last, First; Last, First, Jr.".
fn parse_names(authors: Str) -> List<Name> {
  authors.split(';').map(name => tidy(name)).filter(name => not name.is_empty()).map(name => {
    (surname, rest) = name.cut(',')
    (given, suffix) = (rest else "").cut(',')
    Name { surname: tidy(surname), given: tidy(given), suffix: tidy(suffix else "") }
  })
}

fn Name.natural(self) -> Text { join_present([@given, @surname, @suffix], " ") }

fn Name.inverted(self) -> Text { join_present([@surname, @given, @suffix], ", ") }

fn join_present(parts: [Str], separator: Str) -> Text {
  parts.filter(part => not part.is_empty()).join(separator)
}

fn as_series(names: [Text]) -> Text {
  if names.size <= 2 { return names.join(" and ") }
  "{names[..names.size - 1].join(", ")}, and {names[names.size - 1]}"
}

pub fn full_names(authors: Str) -> Text {
  as_series(parse_names(authors).map(name => name.natural()))
}

// Only the first name is inverted, since it's the one that a bibliography is sorted by.
pub fn inverted_names(authors: Str) -> Text {
  names = parse_names(authors)
  first = names.first() else return ""
  others = names[1..].map(name => name.natural())
  if others is [second] and not first.given.is_empty() { return "{first.inverted()}, and {second}" }
  as_series([first.inverted()] + others)
}

pub fn surnames(authors: Str) -> Text {
  all = parse_names(authors).map(name => name.surname)
  if all.size > 2 { "{all[0]} et al." } else { as_series(all) }
}

const short_title_words = 4

const minor_words = [
  "a", "an", "the", "and", "or", "of", "in", "on", "for", "to", "at", "by", "with", "from", "after",
  "under", "v.", "&", "-", "–", "—", "/",
]

// In "A : A Novel", as a catalog writes it, the first word is the whole of the main title.
pub fn without_article(title: Str) -> Str {
  (first, some(rest)) = title.cut(' ') else return title
  stands_alone = rest.get(0) is some(',' | ';' | ':')
  if first.lower_ascii() is "a" | "an" | "the" and not stands_alone { rest } else { title }
}

// Drops the subtitle and an opening article, and keeps the first few words of what's left. It never
// cuts inside a quotation or a parenthesis.
pub fn shorten_title(title: Str) -> Text {
  words = without_article(title).split(' ').list()
  for index, word in words {
    ends_main_title = word.bytes.last() is some(':' | '?' | '!')
    is_long_enough = index + 1 >= short_title_words and not minor_words.has(word.lower_ascii())

    // Dropping one last word saves little, and it's often the one that matters, such as "Act".
    if ends_main_title or (is_long_enough and index + 2 < words.size) {
      kept = words[..index + 1].join(" ")
      if has_balanced_marks(kept) { return tidy(kept) }
    }
  }

  words.join(" ")
}

fn has_balanced_marks(text: Str) -> Bool {
  pairs = [("(", ")"), ("[", "]"), ("“", "”"), ("‘", "’"), ("«", "»")]
  text.count("\"") % 2 == 0
    and pairs.all(((opener, closer)) => text.count(opener) <= text.count(closer))
}
