// The forms of names and titles that a citation derives from what was typed.
import unicode
import ./source { tidy }

// A name that has no comma, such as an organization's, is all surname.
type Name { surname: Text, given: Text, suffix: Text }

// Reads "Last, First; Last, First, Jr.".
fn parse_names(authors: Str) -> List<Name> {
  authors.split(';').map(name => tidy(name)).filter(name => not name.is_empty()).map(name => {
    (surname, rest) = name.cut(',')
    (given, suffix) = (rest else "").cut(',')
    Name { surname: tidy(surname), given: tidy(given), suffix: tidy(suffix else "") }
  })
}

fn Name.natural(self) -> Text { join_present([@given, @surname, @suffix], " ") }

fn Name.inverted(self) -> Text { join_present([@surname, @given, @suffix], ", ") }

fn join_present(parts: [Str], separator: Str) -> Text {
  parts.filter(part => not part.is_empty()).join(separator)
}

fn as_series(names: [Text]) -> Text {
  if names.size <= 2 { return names.join(" and ") }
  "{names[..names.size - 1].join(", ")}, and {names[names.size - 1]}"
}

pub fn full_names(authors: Str) -> Text {
  as_series(parse_names(authors).map(name => name.natural()))
}

// Only the first name is inverted, since it's the one that a bibliography is sorted by.
pub fn inverted_names(authors: Str) -> Text {
  names = parse_names(authors)
  first = names.first() else return ""
  others = names[1..].map(name => name.natural())
  if others is [second] and not first.given.is_empty() { return "{first.inverted()}, and {second}" }
  as_series([first.inverted()] + others)
}

pub fn surnames(authors: Str) -> Text {
  all = parse_names(authors).map(name => name.surname)
  if all.size > 2 { "{all[0]} et al." } else { as_series(all) }
}

const short_title_words = 4

const minor_words = [
  "a", "an", "the", "and", "or", "of", "in", "on", "for", "to", "at", "by", "with", "from", "after",
  "under", "v.",
]

pub fn is_alphanumeric(char: Char) -> Bool { unicode.is_letter(char) or unicode.is_digit(char) }

// Whether this needs a word on each side.
fn is_link(char: Char) -> Bool {
  char is ',' | ';' | ':' | '&' | '/' | '|' or unicode.category(char).label == "Pd"
}

pub fn is_article(word: Str) -> Bool { word.lower_ascii() is "a" | "an" | "the" }

// The first word isn't an article in "A & M", or in "A : A Novel", as a catalog writes it.
pub fn without_article(title: Str) -> Str {
  (first, some(rest)) = title.cut(' ') else return title
  is_linked = rest.chars.first() is some(char) and is_link(char)
  if is_article(first) and not is_linked { rest } else { title }
}

// Drops the subtitle and an opening article, and keeps the first few words of what's left. It never
// cuts inside a quotation or a parenthesis.
pub fn shorten_title(title: Str) -> Text {
  whole = without_article(title)
  words = whole.split(' ').list()
  is_inside_marks = words_inside_marks(whole)
  for index, word in words {
    ends_main_title = word.bytes.last() is some(':' | '?' | '!')
    is_long_enough = index + 1 >= short_title_words and can_come_last(word)

    // Dropping one last word saves little, and it's often the one that matters, such as "Act".
    if (ends_main_title or (is_long_enough and index + 2 < words.size))
        and not is_inside_marks[index] {
      return tidy(without_last_stops(words[..index + 1].join(" ")))
    }
  }

  whole
}

// Only the word itself says whether a period is its own, as in "{pages}ff.", or just ends a pattern
// or a sentence, as in "{pages}, supra.".
const abbreviations = [
  "al", "ann", "app", "cit", "cong", "doc", "ed", "eds", "etc", "f", "ff", "hrg", "ib", "ibid",
  "id", "leg", "no", "p", "pp", "reg", "rep", "rept", "rev", "seq", "sess", "stat", "supp", "trans",
  "vol",
]

// `word` is without its last period.
pub fn is_abbreviation(word: Str) -> Bool { word.has('.') or abbreviations.has(word.lower_ascii()) }

// Drops the commas, colons, semicolons and periods after the last word, even those inside closing
// marks. An abbreviation keeps its period, and an ellipsis stays.
fn without_last_stops(text: Str) -> Text {
  var rest = text, closed = ""
  loop {
    (body, closers) = unicode.split_suffix_where(rest, char => char == ' ' or is_closer(char))
    if not ends_in_stop(body) { return rest + closed }
    before = body[..body.size - 1].trim_end()

    // A stop that's all there is in its marks, as in “,”, would leave them empty.
    (unopened, _) = unicode.split_suffix_where(before, char => closer_of.has(char))
    if unopened.is_empty() or unopened.ends_with(" ") { return rest + closed }
    rest = before
    closed.insert(0, closers)
  }
}

fn ends_in_stop(text: Str) -> Bool {
  unended = text.strip_suffix(".") else return text.bytes.last() is some(',' | ':' | ';')
  (_, word) = unicode.split_suffix_where(unended, char => is_alphanumeric(char) or char == '.')
  not is_abbreviation(word)
}

// A word such as "of", "§" or "Pre-" leads on to the next.
fn can_come_last(word: Str) -> Bool {
  bare = tidy(word).char_list()
  not minor_words.has(word.lower_ascii())
    and bare.any(char => is_alphanumeric(char))
    and not is_link(bare[bare.size - 1])
}

const closer_of: Map<Char, Char> = Map.of(
  `() [] {} “” ‘’ "" '' «» ‹› „“ ‚‘ （） 「」 『』 《》`.words().map(pair => pair.char_list()),
  pair => (pair[0], pair[1]),
)

fn is_closer(char: Char) -> Bool { closer_of.any((_, closer) => closer == char) }

// Says of each word whether a quotation or a bracket is still open after it.
fn words_inside_marks(title: Str) -> List<Bool> {
  chars = title.char_list()
  last_straight_quote = chars.find_last_where(char => char == '\'')
  var is_inside = List<Bool>(), awaited = List<Char>()
  for at, char in chars {
    follows_letter = at > 0 and is_alphanumeric(chars[at - 1])
    precedes_letter = chars.get(at + 1) is some(next) and is_alphanumeric(next)

    // An apostrophe closes nothing in "Nation's", and opens nothing in "States'" or "the '90s".
    can_close = not (char is '\'' | '’' and follows_letter and precedes_letter)
    can_open = char != '\'' or (not follows_letter and last_straight_quote != at)
    if char == ' ' {
      is_inside.push(not awaited.is_empty())
    } else if can_close and awaited.last() == char {
      _ = awaited.pop()
    } else if can_open and closer_of.get(char) is some(closer) {
      awaited.push(closer)
    }
  }

  is_inside + [not awaited.is_empty()]
}
