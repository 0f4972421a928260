// Compares texts as a reader would.
import text_search
import unicode

// What a reader takes from a text, who can't be expected to notice case, accents or punctuation.
pub fn reading(text: Str) -> Text {
  var kept = "", follows_digit = false, follows_gap = false
  for char in text_search.fold(text).chars {
    is_digit = unicode.is_digit(char)
    if not is_digit and not unicode.is_letter(char) {
      follows_gap = true
      continue
    }

    // "H.R. 1, 2" isn't "H.R. 12".
    if is_digit and follows_digit and follows_gap { kept.push(' ') }
    kept.push_char(char)
    (follows_digit, follows_gap) = (is_digit, false)
  }

  kept
}

test reading {
  "Wáter: LAW!" => "waterlaw"
  "H.R. 1, 2"   => "hr1 2"
  "H. R. 12"    => "hr12"
}
