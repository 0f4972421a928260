// The order of a bibliography.
import text_search
import unicode
import ./characters { is_alphanumeric }
import ./titles

// Returns a text that sorts entries word by word, ignoring case, accents, punctuation and an
// opening "The", "A" or "An", unless it `keeps_article`. Numbers sort by their value, so H.R. 9
// comes before H.R. 10.
pub fn key(entry: Str, keeps_article: Bool = false) -> Text {
  folded = text_search.fold(entry)
  filed = if keeps_article { folded } else { without_opening_article(folded) }

  words = unicode.split_where(filed, char => breaks_word(char))
  unicode.words(words.map(word => word_key(word)).join(" ")).join(" ")
}

// The article may be behind a quote or a bracket.
pub fn without_opening_article(text: Str) -> Text {
  (marks, unquoted) = unicode.split_prefix_where(text, char => not is_alphanumeric(char))
  marks + titles.without_article(unquoted)
}

// "H.R." and "O'Neil" are one word each.
pub fn breaks_word(char: Char) -> Bool { not (is_alphanumeric(char) or char is '.' | '\'' | '’') }

// A number starts a new word, so "H.R.9" is filed as "H.R. 9".
fn word_key(word: Str) -> Text {
  var result = ""
  for run in word.char_list().chunks_by(char => char.is_digit()) {
    text = run.filter(char => is_alphanumeric(char)).map(char => "{char}").join("")
    result += if run[0].is_digit() { " {number_key(text)}" } else { text }
  }

  result
}

// A longer number is a larger one, so its length comes first, as a row of 1s that ends in a 0.
fn number_key(digits: Str) -> Text {
  (_, significant) = unicode.split_prefix_where(digits, char => char == '0')
  "{"1".repeat(significant.size)}0{significant}"
}

test "entries sort as a librarian would file them" {
  filed = [
    "9/11 Report", "Abbott", "Álvarez", "an, Li", "“The Budget.”", "de la Cruz", "H.R. 9", "HR 10",
    "H.R. 011", "New York", "Newark", "Olsen", "O’Neil", "Outlook. 2022.", "Outlook. 2022a.",
    "Zhang",
  ]
  for at in 1..filed.size { expect key(filed[at - 1]) < key(filed[at]) }
}

expect key("H.R.9") < key("H.R. 10")

test "numbers sort by their value, however they're joined to a word" (one: u32, other: u32) {
  spellings = ["H.R. ", "H.R.", "HR", "hr ", "HR-"]
  for first in spellings {
    for second in spellings {
      expect (key("{first}{one}, 118th Cong.") < key("{second}{other}, 118th Cong."))
        == (one < other)
    }
  }
}

test "an opening article is ignored, and so are case, accents and punctuation" {
  expect key(each("The Élan", "A elan.", "“An ELAN,”", "(elan)")) == key("Elan")
  expect key("Theory") > key("Tax") and key("Answer") < key("Budget")
}
