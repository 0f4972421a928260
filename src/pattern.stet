// The language of a house style. A pattern looks like the citation that it makes:
//
//     {authors}, “{title},” *{journal}* {volume}, no. {issue} ({year}): {pages}.
//
// These are the types that src/pattern_reader.stet reads one into.
import ./source { Field }

pub type Placeholder =
  | field(Field)
  | surnames
  | authors_inverted
  | pages  // The pages that a footnote cites.

pub fn Placeholder.word(self) -> Str {
  match self {
    :field(field) => field.name
    :surnames => "surnames"
    :authors_inverted => "authors_inverted"
    :pages => "pages"
  }
}

pub fn Placeholder.as_typed(self) -> Text { "\{{@word()}}" }

pub table Marks | opener: Char | closer: Char | is_printed: Bool {
  parentheses   | '('          | ')'          | true
  brackets      | '['          | ']'          | true
  double_quotes | '“'          | '”'          | true
  single_quotes | '‘'          | '’'          | true
  guillemets    | '«'          | '»'          | true
  italics       | '*'          | '*'          | false
  invisible     | '<'          | '>'          | false
}

pub fn Marks.is_opened_by(self, char: Char) -> Bool { char == @opener or @is_typed_as(char) }

pub fn Marks.is_closed_by(self, char: Char) -> Bool { char == @closer or @is_typed_as(char) }

// Straight quotes are easier to type, so they stand for curly ones.
fn Marks.is_typed_as(self, char: Char) -> Bool {
  (self, char) is (:double_quotes, '"') | (:single_quotes, '\'')
}

pub type Piece = words(Text) | placeholder(Placeholder) | group(Group)

// `separator` is the punctuation and the space before the piece. If its signs were typed inside
// angle brackets, they're `tied_to` the fields in those, and go when all of them are omitted.
// A word `has_outer_period` if that was typed after its closing star, as in "*Sess*.".
pub data Item {
  separator: Text,
  piece: Piece,
  tied_to: List<Placeholder> = [],
  has_outer_period: Bool = false,
}

// A group `tucks` if it was written like “{title},” with punctuation before its closing mark. The
// period that comes next then goes inside that mark, and so does a comma unless it's a bracket.
pub data Group { marks: Marks, items: List<Item>, tucks: Bool = false }

pub data Pattern { items: List<Item>, ending: Text }

pub spec fn is_in_piece(piece: Piece, wanted: Placeholder) -> Bool {
  match piece {
    :words(_) => false
    :placeholder(placeholder) => placeholder == wanted
    :group(group) => any item in group.items { is_in_piece(item.piece, wanted) }
  }
}

pub spec fn is_in_items(items: [Item], wanted: Placeholder) -> Bool {
  any item in items { is_in_piece(item.piece, wanted) }
}

// Whether the piece has the placeholder somewhere that no double quotes enclose.
pub spec fn is_unquoted_in_piece(piece: Piece, wanted: Placeholder) -> Bool {
  claim if result { is_in_piece(piece, wanted) }

  match piece {
    :words(_) => false
    :placeholder(placeholder) => placeholder == wanted
    :group(group) => group.marks is not :double_quotes
      and any item in group.items { is_unquoted_in_piece(item.piece, wanted) }
  }
}

pub spec fn is_unquoted_in_items(items: [Item], wanted: Placeholder) -> Bool {
  any item in items { is_unquoted_in_piece(item.piece, wanted) }
}

pub fn Pattern.mentions(self, wanted: Placeholder) -> Bool {
  claim result == is_in_items(@items, wanted)

  @items.any(item => item.mentions(wanted))
}

pub fn Item.mentions(self, wanted: Placeholder) -> Bool {
  claim result == is_in_piece(@piece, wanted)

  match @piece {
    :words(_) => false
    :placeholder(placeholder) => placeholder == wanted
    :group(group) => group.items.any(item => item.mentions(wanted))
  }
}
