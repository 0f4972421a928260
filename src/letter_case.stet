// Gives a signal its capital where it opens a footnote, and "Ibid." its lower case after a signal.
import unicode
import ./characters { is_alphanumeric }
import ./pattern { Item, Pattern, is_in_items }

pub type LetterCase = capital | lower

// Changes the case of the first word that's printed even without pages.
pub fn set_first_letter(edit pattern: Pattern, case: LetterCase) {
  claim pattern.items.size == old pattern.items.size
  claim if is_in_items(old pattern.items, :pages) { is_in_items(pattern.items, :pages) }

  for edit item in pattern.items {
    if not item.mentions(:pages) and set_in_item(edit item, case) { return }
  }
}

// Returns false if the item has no word.
fn set_in_item(edit item: Item, case: LetterCase) -> Bool {
  match edit item.piece {
    :words(words) => {
      (before, word) = unicode.split_prefix_where(words, char => not is_alphanumeric(char))
      first = word.chars.first() else return false
      changed = if case is :capital { unicode.title_char(first) } else { unicode.lower_char(first) }
      words = "{before}{changed}{word[first.utf8_size()..]}"
      return true
    }
    :placeholder(_) => {}
    :group(group) => for edit inner in group.items {
      if set_in_item(edit inner, case) { return true }
    }
  }

  false
}
