// Fills a pattern in, and decides which of its punctuation is still needed.
import ./characters { before_signs, is_alphanumeric }
import ./pattern {
  Group, Item, Marks, Pattern, Piece, Placeholder, is_in_items, is_in_piece, is_unquoted_in_items,
  is_unquoted_in_piece,
}
import ./periods
import ./proofreading { can_end_text, can_follow_word, is_clean }
import ./quotes

// A placeholder is omitted if it has no entry, or an empty one.
pub type Values = Map<Placeholder, Text>

// An `inner_quote` is the ’ that ends a field, which a comma or a period may go inside. An
// `outer_period` ends the last word of some italics, and is set as if it came after them.
pub type Token =
  | text(Text)
  | inner_quote
  | outer_period
  | separator(Text)
  | open(Marks)
  | close(marks: Marks, tucks: Bool)

spec fn starts_content(token: Token) -> Bool { token is :text(_) | :open(_) }

pub spec fn ends_content(token: Token) -> Bool {
  token is :text(_) | :inner_quote | :outer_period | :close(_, _)
}

// Every separator has something on both sides, every pair of marks has something inside, and any
// two things have one separator between them.
spec fn has_no_stray_punctuation(tokens: [Token]) -> Bool {
  if tokens.size == 0 { return true }
  starts_content(tokens[0])
    and ends_content(tokens[tokens.size - 1])
    and (every at in 1..tokens.size { ends_content(tokens[at - 1]) != starts_content(tokens[at]) })
    and every token in tokens {
      if token is :text(text) { text.size > 0 }
    }
}

spec fn closes_every_mark(tokens: [Token]) -> Bool {
  every marks: Marks {
    tokens.count(token => token is :open(opened) and opened == marks)
      == tokens.count(token => token is :close(closed, _) and closed == marks)
  }
}

// Whether the words and the separators, taken one by one, have no stray punctuation of their own.
pub spec fn has_clean_parts(items: [Item]) -> Bool {
  every item in items {
    can_follow_word(item.separator) and is_clean_piece(item.piece)
  }
}

spec fn is_clean_piece(piece: Piece) -> Bool {
  match piece {
    :words(words) => words.size == 0 or is_clean(words)
    :placeholder(_) => true
    :group(group) => every item in group.items {
      can_follow_word(item.separator) and is_clean_piece(item.piece)
    }
  }
}

pub spec fn is_clean_pattern(pattern: Pattern) -> Bool {
  has_clean_parts(pattern.items) and can_end_text(pattern.ending)
}

pub spec fn has_clean_values(values: Values) -> Bool {
  every _, value in values { value.size == 0 or is_clean(value) }
}

pub spec fn has_clean_tokens(tokens: [Token]) -> Bool {
  every token in tokens {
    match token {
      :text(text) => is_clean(text)
      :separator(separator) => can_follow_word(separator)
      :inner_quote | :outer_period | :open(_) | :close(_, _) => true
    }
  }
}

spec fn has_value(tokens: [Token], value: Str) -> Bool {
  tokens.has(:text(value)) or tokens.has(:text(quotes.nest(value).text))
}

// `is_quoted` says whether the items are inside a pattern's double quotes.
pub fn fill(items: [Item], values: Values, is_quoted: Bool = false) -> List<Token> {
  claim has_no_stray_punctuation(result) and closes_every_mark(result)
  claim if items.is_empty() { result.is_empty() }
  claim if has_clean_parts(items) and has_clean_values(values) { has_clean_tokens(result) }

  // No field that was given is lost with those that weren't.
  claim every wanted, value in values {
    if value.size > 0 and is_in_items(items, wanted) { has_value(result, value) }
  }

  claim every wanted, value in values {
    if value.size > 0 and not is_quoted and is_unquoted_in_items(items, wanted) {
      result.has(:text(value))
    }
  }

  var tokens = List<Token>(), unused = ""
  for at, item in items {
    invariant if has_clean_parts(items) and has_clean_values(values) {
      has_clean_tokens(tokens) and can_follow_word(unused)
    }

    filled = fill_piece(item.piece, values, is_quoted)
    has_lost_previous = at > 0 and is_omitted_at(:end, items[at - 1].piece, values)
    var own = own_separator(item, values)
    if has_lost_previous { own = periods.without_period_of_previous(own) }
    if filled.is_empty() {
      if strength(own) >= strength(unused) { unused = own }
      continue
    }

    if not tokens.is_empty() {
      follows_omission = has_lost_previous or is_omitted_at(:start, item.piece, values)
      tokens.push(:separator(separator_before(item.piece, own, unused, follows_omission)))
    }

    tokens.append(filled)
    if item.has_outer_period { tokens.push(:outer_period) }
    unused = ""
  }

  tokens
}

fn fill_piece(piece: Piece, values: Values, is_quoted: Bool) -> List<Token> {
  claim has_no_stray_punctuation(result) and closes_every_mark(result)
  claim if is_clean_piece(piece) and has_clean_values(values) { has_clean_tokens(result) }
  claim every wanted, value in values {
    if value.size > 0 and is_in_piece(piece, wanted) { has_value(result, value) }
  }

  claim every wanted, value in values {
    if value.size > 0 and not is_quoted and is_unquoted_in_piece(piece, wanted) {
      result.has(:text(value))
    }
  }

  match piece {
    :words(words) => text_unless_empty(words)
    :placeholder(placeholder) => fill_value(values.get(placeholder) else "", is_quoted)
    :group(group) => {
      if presence(piece, values) is :omitted { return [] }
      inner = fill(group.items, values, is_quoted or group.marks is :double_quotes)
      if inner.is_empty() { [] } else { enclose(inner, group) }
    }
  }
}

fn fill_value(value: Str, is_quoted: Bool) -> List<Token> {
  if value.is_empty() or not is_quoted { return text_unless_empty(value) }
  nested = quotes.nest(value)
  if nested.is_left_open { [:text(nested.text), :inner_quote] } else { [:text(nested.text)] }
}

fn text_unless_empty(text: Str) -> List<Token> {
  if text.is_empty() { [] } else { [:text(text)] }
}

fn enclose(take inner: List<Token>, group: Group) -> List<Token> {
  var tokens: List<Token> = [:open(group.marks)]
  tokens.append(inner)
  tokens.push(:close(group.marks, group.tucks))
  tokens
}

fn is_given(placeholder: Placeholder, values: Values) -> Bool {
  (values.get(placeholder) else "") != ""
}

type Presence = only_words | omitted | given

// A group is omitted, words and all, when every field in it is.
fn presence(piece: Piece, values: Values) -> Presence {
  claim every wanted, value in values {
    if value.size > 0 and is_in_piece(piece, wanted) { result is :given }
  }

  match piece {
    :words(_) => :only_words
    :placeholder(placeholder) => if is_given(placeholder, values) { :given } else { :omitted }
    :group(group) => {
      inner = group.items.map(item => presence(item.piece, values))
      if inner.has(:given) { :given } else if inner.has(:omitted) { :omitted } else { :only_words }
    }
  }
}

// The field or the word that a citation's first letter or digit comes from.
pub fn piece_with_first_word(items: [Item], values: Values) -> Piece? {
  for item in items {
    tokens = fill_piece(item.piece, values, is_quoted: false)
    if tokens.any(token => token is :text(text) and text.chars.any(char => is_alphanumeric(char))) {
      :group(group) = item.piece else return item.piece
      return piece_with_first_word(group.items, values)
    }
  }

  none
}

type Edge = start | end

// Whether the piece has lost what a reader would see at that edge of it.
fn is_omitted_at(edge: Edge, piece: Piece, values: Values) -> Bool {
  if presence(piece, values) is :omitted { return true }
  :group(group) = piece else return false
  outermost = if edge is :start { group.items.first() } else { group.items.last() }
  not group.marks.is_printed and outermost is some(item) and is_omitted_at(edge, item.piece, values)
}

// A separator stops short of its signs, once the fields that they're tied to are omitted.
fn own_separator(item: Item, values: Values) -> Str {
  claim if can_follow_word(item.separator) { can_follow_word(result) }

  if item.tied_to.is_empty() or item.tied_to.any(field => is_given(field, values)) {
    return item.separator
  }

  kept = before_signs(item.separator)
  proof utf8_chars_cut(item.separator, kept.size)
  proof proofreading.never_recovers(:word, utf8_chars(kept), utf8_chars(item.separator))
  kept
}

// An item inherits a stronger separator from the omitted items before it. So without a volume,
// "{title}, {volume} {journal}" keeps its comma. If there's none, as in "{volume}({issue}){pages}",
// a space stands in for what's omitted. A parenthesis sets itself apart, and needs neither.
fn separator_before(piece: Piece, own: Str, unused: Str, follows_omission: Bool) -> Text {
  stands_apart = piece is :group(group) and group.marks is :parentheses | :brackets
  if strength(unused) > strength(own) {
    return if stands_apart { " " } else { unused }
  }

  ends_sentence = piece is :words("?" | "!")
  if own.is_empty() and follows_omission and not (stands_apart or ends_sentence) { return " " }
  own
}

// A tight separator such as ":" binds closest, then a space, and then a break such as ", ".
fn strength(separator: Str) -> Int {
  if not separator.has(' ') { 0 } else if separator.is_blank() { 1 } else { 2 }
}
