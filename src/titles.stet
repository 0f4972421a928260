// Shortens a title, and drops its opening article.
import unicode
import ./characters { is_alphanumeric }
import ./periods { is_abbreviation }
import ./source { tidy }

const short_title_words = 4

const minor_words = [
  "a", "an", "the", "and", "or", "of", "in", "on", "for", "to", "at", "by", "with", "from", "after",
  "under", "v.",
]

// Whether this needs a word on each side.
fn is_link(char: Char) -> Bool {
  char is ',' | ';' | ':' | '&' | '/' | '|' or unicode.category(char).label == "Pd"
}

pub fn is_article(word: Str) -> Bool { word.lower_ascii() is "a" | "an" | "the" }

// The first word isn't an article in "A & M", or in "A : A Novel", as a catalog writes it.
pub fn without_article(title: Str) -> Str {
  (first, some(rest)) = title.cut(' ') else return title
  is_linked = rest.chars.first() is some(char) and is_link(char)
  if is_article(first) and not is_linked { rest } else { title }
}

// Drops the subtitle and an opening article, and keeps the first few words of what's left. It never
// cuts inside a quotation or a parenthesis.
pub fn shorten(title: Str) -> Text {
  whole = without_article(title)
  words = whole.split(' ').list()
  is_inside_marks = words_inside_marks(whole)
  for index, word in words {
    ends_main_title = word.bytes.last() is some(':' | '?' | '!')
    is_long_enough = index + 1 >= short_title_words and can_come_last(word)

    // Dropping one last word saves little, and it's often the one that matters, such as "Act".
    if (ends_main_title or (is_long_enough and index + 2 < words.size))
        and not is_inside_marks[index] {
      return tidy(without_last_stops(words[..index + 1].join(" ")))
    }
  }

  whole
}

// Drops the commas, colons, semicolons and periods after the last word, even those inside closing
// marks. An abbreviation keeps its period, and an ellipsis stays.
fn without_last_stops(text: Str) -> Text {
  var rest = text, closed = ""
  loop {
    (body, closers) = unicode.split_suffix_where(rest, char => char == ' ' or is_closer(char))
    if not ends_in_stop(body) { return rest + closed }
    before = body[..body.size - 1].trim_end()

    // A stop that's all there is in its marks, as in “,”, would leave them empty.
    (unopened, _) = unicode.split_suffix_where(before, char => closer_of.has(char))
    if unopened.is_empty() or unopened.ends_with(" ") { return rest + closed }
    rest = before
    closed.insert(0, closers)
  }
}

fn ends_in_stop(text: Str) -> Bool {
  unended = text.strip_suffix(".") else return text.bytes.last() is some(',' | ':' | ';')
  (_, word) = unicode.split_suffix_where(unended, char => is_alphanumeric(char) or char == '.')
  not is_abbreviation(word)
}

// A word such as "of", "§" or "Pre-" leads on to the next.
fn can_come_last(word: Str) -> Bool {
  bare = tidy(word).char_list()
  not minor_words.has(word.lower_ascii())
    and bare.any(char => is_alphanumeric(char))
    and not is_link(bare[bare.size - 1])
}

const closer_of: Map<Char, Char> = Map.of(
  `() [] {} “” ‘’ "" '' «» ‹› „“ ‚‘ （） 「」 『』 《》`.words().map(pair => pair.char_list()),
  pair => (pair[0], pair[1]),
)

fn is_closer(char: Char) -> Bool { closer_of.any((_, closer) => closer == char) }

// Says of each word whether a quotation or a bracket is still open after it.
fn words_inside_marks(title: Str) -> List<Bool> {
  chars = title.char_list()
  last_straight_quote = chars.find_last_where(char => char == '\'')
  var is_inside = List<Bool>(), awaited = List<Char>()
  for at, char in chars {
    follows_letter = at > 0 and is_alphanumeric(chars[at - 1])
    precedes_letter = chars.get(at + 1) is some(next) and is_alphanumeric(next)

    // An apostrophe closes nothing in "Nation's", and opens nothing in "States'" or "the '90s".
    can_close = not (char is '\'' | '’' and follows_letter and precedes_letter)
    can_open = char != '\'' or (not follows_letter and last_straight_quote != at)
    if char == ' ' {
      is_inside.push(not awaited.is_empty())
    } else if can_close and awaited.last() == char {
      _ = awaited.pop()
    } else if can_open and closer_of.get(char) is some(closer) {
      awaited.push(closer)
    }
  }

  is_inside + [not awaited.is_empty()]
}
