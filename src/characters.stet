// The kinds of character that patterns, titles and filing tell apart.
import unicode

pub fn is_alphanumeric(char: Char) -> Bool { unicode.is_letter(char) or unicode.is_digit(char) }
