// The kinds of character that patterns, titles and filing tell apart. A pattern's punctuation is of
// three kinds. A stop is a comma, a period, a colon or a semicolon. A mark is one of a pair, as a
// bracket or a quote is. Any other is a sign.
import unicode

pub fn is_alphanumeric(char: Char) -> Bool { unicode.is_letter(char) or unicode.is_digit(char) }

// Whether this is part of a word in a pattern. The five that are listed only ever label a field,
// even across a space, so they count as words and not as signs.
pub fn is_word_char(char: Char) -> Bool {
  char is '§' | '¶' | '#' | '№' | '©' or not (char == ' ' or unicode.is_punctuation_or_symbol(char))
}

pub fn is_stop(char: Char) -> Bool { char is ',' | '.' | ';' | ':' }

pub fn is_stop_or_space(char: Char) -> Bool { char == ' ' or is_stop(char) }

// Whether Unicode counts this as a bracket or a quotation mark.
pub fn is_paired_mark(char: Char) -> Bool {
  unicode.category(char).label is "Ps" | "Pe" | "Pi" | "Pf"
}

pub fn is_dash_or_slash(char: Char) -> Bool { char == '/' or unicode.category(char).label == "Pd" }

// Whether this sign can belong to a field just by touching it, as in "{pages}+". A bar or a bullet
// can't.
pub fn is_attachable_sign(char: Char) -> Bool {
  if is_word_char(char) or char is '<' | '>' | '|' { return false }
  is_dash_or_slash(char)
    or char is '%' | '&' | '@' | '†' | '‡'
    or unicode.category(char).label is "Sm" | "Sc" | "Sk" | "So"
}

// Whether this sign joins the things on its two sides, even across spaces, as in "{title} &
// {pages}".
pub fn is_joining_sign(char: Char) -> Bool {
  is_dash_or_slash(char) or char is '&' | '•' | '·' or unicode.category(char).label == "Sm"
}

const stops_and_spaces = ascii_set_where(byte => is_stop_or_space(Char(byte)))

pub fn before_signs(punctuation: Str) -> Str {
  punctuation[..punctuation.bytes.skip(0, stops_and_spaces)]
}

// Returns what's before the first sign, all from there to the last sign, and what's after that.
pub fn cut_signs(punctuation: Str) -> (Text, Text, Text)? {
  (before, signs) = (before_signs(punctuation), punctuation.trim_chars(stops_and_spaces))
  if signs.is_empty() { none } else { (before, signs, punctuation[before.size + signs.size..]) }
}
