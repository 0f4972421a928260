// The words that can introduce a citation, to say how it bears on the text.
import unicode
import ./pattern { Group, Item, Pattern, Piece }

pub table Signal | standard_wording: Str {
  see            | "see"
  see_also       | "see also"
  see_eg         | "see, e.g.,"
  cf             | "cf."
  but_see        | "but see"
}

// Reads a house's wording as a pattern of fixed words. A pair of stars makes italics, and all else
// is kept as it's typed, apart from the blanks at either end.
pub fn parse(wording: Str) -> Pattern {
  var typed = List<(Char, Bool)>(), stars_left = wording.count("*") / 2 * 2
  for char in wording.chars {
    if char == '*' and stars_left > 0 {
      stars_left -= 1
    } else {
      is_italic = stars_left % 2 == 1
      typed.push((if char.is_unsafe_to_print() { ' ' } else { char }, is_italic))
    }
  }

  start = typed.find_where(((char, _)) => is_visible(char))
    else return Pattern { items: [], ending: "" }
  last = typed.find_last_where(((char, _)) => is_visible(char)) else panic("there's a first")
  runs = typed[start..last + 1].chunks_by(((_, is_italic)) => is_italic)
  Pattern {
    items: runs.map(run => as_item(run.map(((char, _)) => "{char}").join(""), run[0].1)),
    ending: "",
  }
}

fn is_visible(char: Char) -> Bool { not (char.is_space() or unicode.is_default_ignorable(char)) }

fn as_item(words: Str, is_italic: Bool) -> Item {
  upright = Item { separator: "", piece: :words(words) }
  if is_italic {
    Item { separator: "", piece: :group(Group { marks: :italics, items: [upright] }) }
  } else {
    upright
  }
}
