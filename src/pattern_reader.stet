// Reads a pattern's text, and sorts its punctuation into separators and paired marks. So no
// punctuation is fixed text, and none has to be written when the field beside it is omitted.
import unicode
import ./characters {
  cut_signs, is_attachable_sign, is_dash_or_slash, is_joining_sign, is_paired_mark, is_stop,
  is_stop_or_space, is_word_char,
}
import ./pattern { Group, Item, Marks, Pattern, Piece, Placeholder }
import ./periods

pub type Mistake = unknown_field(Text) | unclosed(Char) | unexpected(Char) | too_deep

pub fn Mistake.message(self) -> Text {
  match self {
    :unknown_field(name) => "There's no \{{name}} in this kind of citation."
    :unclosed(char) => "A {char} is never closed."
    :unexpected(char) => "The {char} has nothing to pair with."
    :too_deep => "Marks can be nested only {max_depth} deep."
  }
}

// This keeps a damaged file or a stray paste from exhausting the stack.
const max_depth = 100

pub fn parse(text: Str, allowed: [Placeholder]) -> Pattern {
  line = on_one_line(text)
  (items, trailing) = read_line(line, allowed)
  Pattern { items, ending: periods.whole_ending(line, trailing) }
}

// Reads the pattern for an unended citation, which is one that a remark or another citation
// follows.
pub fn parse_unended(text: Str, allowed: [Placeholder]) -> Pattern {
  line = periods.without_period_of_plain_word(on_one_line(text))
  (items, trailing) = read_line(line, allowed)
  Pattern { items, ending: periods.ending_without_stops(trailing) }
}

// Whether a remark that ends its footnote takes a period after this pattern.
pub fn ends_in_period(text: Str) -> Bool { periods.last_period(on_one_line(text)).ends_citation }

fn on_one_line(text: Str) -> Text { unicode.words(text).join(" ") }

// Returns the items, and the punctuation after the last of them.
fn read_line(line: Str, allowed: [Placeholder]) -> (List<Item>, Text) {
  var reader = Reader { chars: line.char_list(), allowed }
  (items, trailing) = reader.read_items(none, 0, follows_sign: false)
  (items, trailing.text.trim_end())
}

type Reader { chars: List<Char>, allowed: [Placeholder], at: Size = 0 }

// Punctuation that has been read, and is waiting for the piece that comes after it.
type Gap { text: Text = "", tied_to: List<Placeholder> = [] }

fn Gap.end_with(edit self, take piece: Piece) -> Item {
  Gap { text, tied_to } = replace(edit self, Gap {})
  Item { separator: text, piece, tied_to }
}

// Reads to the end of the group that's open, or of the pattern if none is. Returns the items, and
// the punctuation after the last of them. `follows_sign` says whether the group's separator has
// one.
fn Reader.read_items(edit self, open: Marks?, depth: Size, follows_sign: Bool) -> (List<Item>, Gap)
    fails Mistake {
  if depth > max_depth { fail Mistake.too_deep }
  var items = List<Item>(), gap = Gap {}
  start = @at
  while @chars.get(@at) is some(char) {
    @at += 1
    if open is some(marks) and marks.is_closed_by(char) {
      if marks is :italics { @read_outer_period(edit items) }
      var bound = bind_words(items)
      if marks.is_printed { gap.text = gap.text.trim_start() }
      if marks is :invisible {
        @tie_opening_signs(edit bound, start, follows_sign)
        @tie_closing_signs(edit bound, edit gap)
      }

      return (bound, gap)
    }

    if Marks.all.first_where(marks => marks.is_opened_by(char)) is some(marks) {
      has_sign = cut_signs(gap.text) is not none or (follows_sign and items.is_empty())
      (inner, trailing) = @read_items(marks, depth + 1, has_sign)
      if not marks.is_printed and inner.first() is some(first) {
        gap.text = before_mark(gap.text, first.separator.chars.first()) + first.separator
        gap.tied_to += first.tied_to
      }

      items.push(gap.end_with(:group(Group {
        marks,
        items: inner,
        tucks: not trailing.text.is_blank(),
      })))

      gap = Gap { ..trailing, text: before_mark(trailing.text, @chars.get(@at)) }
    } else if char == '{' {
      items.push(gap.end_with(@read_placeholder()))
    } else if is_word_char(char) {
      items.push(gap.end_with(@read_word(char)))
    } else if is_attachable_sign(char) {
      (signs, is_attached) = @read_attachable_signs()
      if is_attached { items.push(gap.end_with(:words(signs))) } else { gap.text += signs }
    } else if is_paired_mark(char) {
      fail Mistake.unexpected(char)
    } else {
      gap.text.push_char(char)
    }
  }

  if open is some(marks) { fail Mistake.unclosed(marks.opener) }
  (bind_words(items), gap)
}

// Signs at either end of angle brackets become a word of that group, as in "<† {pages}>". Those
// that join the group to its neighbor, as in "{title} <& {pages}>", stay a separator, so that
// they're omitted with either one.
fn Reader.tie_opening_signs(self, edit items: List<Item>, start: Size, follows_sign: Bool) {
  first = items.first() else return
  if not first.tied_to.is_empty() { return }
  (outer, signs, inner) = cut_signs(first.separator) else return
  if not follows_sign
      and (has_joining_sign(signs) or (outer.is_blank() and @touches_before(start))) {
    items[0].tied_to = fields_in(items)
  } else {
    items[0].separator = inner
    items = [Item { separator: outer, piece: :words(signs) }, as_one_item(items)]
  }
}

fn Reader.tie_closing_signs(self, edit items: List<Item>, edit gap: Gap) {
  if not gap.tied_to.is_empty() { return }
  (inner, signs, outer) = cut_signs(gap.text) else return
  if outer.is_blank() and (@touches_after() or (has_joining_sign(signs) and @has_more_to_join())) {
    gap.tied_to = fields_in(items)
  } else {
    if not items.is_empty() { items = [as_one_item(items)] }
    items.push(Item { separator: inner, piece: :words(signs) })
    gap.text = outer
  }
}

// Whether a field, a word or a group comes next, with nothing but spaces before it.
fn Reader.has_more_to_join(self) -> Bool {
  rest = @chars[@at..]
  next = rest.find_where(char => char != ' ' and not is_looked_through(char)) else return false
  starts_piece(rest[next]) or (is_attachable_sign(rest[next]) and rest[..next].has('<'))
}

fn has_joining_sign(signs: Str) -> Bool { signs.chars.any(char => is_joining_sign(char)) }

fn fields_in(items: [Item]) -> List<Placeholder> {
  items.flat_map(item => match item.piece {
    :words(_) => List<Placeholder>()
    :placeholder(placeholder) => [placeholder]
    :group(group) => fields_in(group.items)
  })
}

// The punctuation on the two sides of a mark makes one separator. A space before the mark gives way
// to a space or a stop after it.
fn before_mark(punctuation: Str, next: Char?) -> Text {
  if next is some(char) and is_stop_or_space(char) { punctuation.trim_end() } else { punctuation }
}

fn Reader.read_placeholder(edit self) -> Piece {
  var name = ""
  loop {
    char = @chars.get(@at) else fail Mistake.unclosed('{')
    @at += 1
    if char == '}' { break }
    name.push_char(char)
  }

  :placeholder(
    @allowed.first_where(known => known.word() == name) else fail Mistake.unknown_field(name)
  )
}

// A word keeps its periods and inner apostrophes, as in "no." and "Gov't".
fn Reader.read_word(edit self, first: Char) -> Piece {
  var word = "{first}"
  while @chars.get(@at) is some(char) {
    is_apostrophe = char is '\'' | '’' and @chars.get(@at + 1) is some(next) and is_word_char(next)
    if not (is_word_char(char) or char == '.' or is_apostrophe) { break }
    word.push_char(char)
    @at += 1
  }

  :words(word)
}

// After a closing star, reads the period of the word before that star, if it has one there.
fn Reader.read_outer_period(edit self, edit items: List<Item>) {
  if periods.is_outer_period(@chars, @at) {
    items[items.size - 1].has_outer_period = true
    @at += 1
  }
}

// Reads the rest of a run of signs, and says whether it belongs to one field, as in "{pages}+".
// If it touches a field on each side, or none, it's a separator. So is a dash or a slash, unless
// nothing follows for it to separate, as in "({year}–)".
fn Reader.read_attachable_signs(edit self) -> (Text, Bool) {
  start = @at - 1
  while @chars.get(@at) is some(char) and is_attachable_sign(char) { @at += 1 }
  signs = @chars[start..@at]

  is_attached = if signs.any(char => is_dash_or_slash(char)) {
    @touches_before(start) and @is_at_end_of_phrase()
  } else {
    @touches_before(start) != @touches_after()
  }

  (signs.map(char => "{char}").join(""), is_attached)
}

fn Reader.touches_before(self, start: Size) -> Bool {
  @chars[..start].last_where(char => not is_looked_through(char)) is some(char)
    and (char == '}' or is_word_char(char) or Marks.all.any(marks => marks.closer == char))
}

fn Reader.touches_after(self) -> Bool { @next_visible() is some(char) and starts_piece(char) }

fn Reader.is_at_end_of_phrase(self) -> Bool {
  next = @next_visible() else return true
  is_stop(next) or next is ')' | ']'
}

fn Reader.next_visible(self) -> Char? {
  @chars[@at..].first_where(char => not is_looked_through(char))
}

fn starts_piece(char: Char) -> Bool {
  char == '{' or is_word_char(char) or Marks.all.any(marks => marks.opener == char)
}

// These marks either aren't printed, or don't show whether they open or close.
fn is_looked_through(char: Char) -> Bool { char is '<' | '>' | '*' | '"' | '\'' }

// Groups fixed words with the field that they label, so that they're omitted with it. That's the
// next one in their clause, as in "no. {issue}", or else the one before, as in "{session} Sess.".
// Those that touch only the one before, as in "{pages}ff. {url}", go with that one.
fn bind_words(take items: List<Item>) -> List<Item> {
  var bound = List<Item>(), words = List<Item>(), clause_has_field = false
  for item in take items {
    if item.separator.chars.any(char => char is ',' | '.' | ';') {
      bind_back(edit bound, replace(edit words, []), clause_has_field)
      clause_has_field = false
    } else if clause_has_field
        and item.separator != ""
        and words.all(word => word.separator == "") {
      bind_back(edit bound, replace(edit words, []), clause_has_field)
    }

    if item.piece is :words(_) {
      words.push(item)
    } else {
      bound.push(as_one_item(replace(edit words, []) + [item]))
      clause_has_field = true
    }
  }

  bind_back(edit bound, words, clause_has_field)
  bound
}

fn bind_back(edit bound: List<Item>, take words: List<Item>, clause_has_field: Bool) {
  if clause_has_field and bound.pop() is some(labeled) {
    bound.push(as_one_item([labeled] + words))
  } else {
    bound.append(words)
  }
}

fn as_one_item(take items: List<Item>) -> Item {
  require items.size > 0

  if items.size == 1 { return items[0] }
  Item {
    separator: items[0].separator,
    tied_to: items[0].tied_to,
    piece: :group(Group { marks: :invisible, items }),
  }
}
