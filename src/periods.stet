// Whose a period is, and so how a pattern ends. A period that's typed after a word is read as part
// of that word, and comes and goes with it. Any other is part of a separator, or of the ending.
import unicode
import ./characters { is_stop_or_space, is_word_char }
import ./pattern { Marks }
import ./proofreading { can_follow_word }

// Only the word itself says whether a period is its own, as in "{pages}ff.", or just ends a pattern
// or a sentence, as in "{pages}, supra.".
const abbreviations = [
  "al", "ann", "app", "cit", "cong", "doc", "ed", "eds", "etc", "f", "ff", "hrg", "ib", "ibid",
  "id", "leg", "no", "p", "pp", "reg", "rep", "rept", "rev", "seq", "sess", "stat", "supp", "trans",
  "vol",
]

// `word` is without its last period.
pub fn is_abbreviation(word: Str) -> Bool { word.has('.') or abbreviations.has(word.lower_ascii()) }

// Whether there's a word's period here, with a closing star between the two, as in "*Sess*.". An
// ellipsis isn't a word's.
pub fn is_outer_period(chars: [Char], at: Size) -> Bool {
  at >= 2
    and chars[at - 2..] is [last, '*', '.', ..]
    and is_word_char(last)
    and chars[at..] is not ['.', '.', '.', ..]
}

// In "{issue}., {year}" only the comma separates, and the period belongs to what's before it.
pub fn without_period_of_previous(separator: Str) -> Str {
  claim if can_follow_word(separator) { can_follow_word(result) }

  if separator.bytes is not ['.', ',' | ';' | ':', ..] { return separator }

  // With the period or without, the rest is read after a pause.
  spec (pause, rest) = (utf8_chars(separator[1..2]), utf8_chars(separator[2..]))
  proof utf8_chars_cut(separator, 1)
  proof utf8_chars_cut(separator, 2)
  proof utf8_chars_cut(separator[1..], 1)
  proof proofreading.reads_on(:word, utf8_chars(separator[..2]), rest)
  proof proofreading.reads_on(:word, pause, rest)
  prove proofreading.after(:word, pause) is :pause
  prove proofreading.after(:word, utf8_chars(separator[..2])) is :pause
  separator[1..]
}

// The period that a pattern ends in, inside its last closing marks or after them. An abbreviation's
// ends the citation too, unless it's in parentheses or brackets.
pub table LastPeriod        | ends_citation: Bool {
  missing                   | false  // {pages}?
  ellipsis                  | false  // {pages}...
  on_its_own                | true   // {pages}.
  after_plain_word          | true   // {pages}, supra.
  of_abbreviation           | true   // {pages}ff.
  of_bracketed_abbreviation | false  // ({year} ed.)
}

pub fn last_period(line: Str) -> LastPeriod {
  (body, closers) = cut_closers(line)
  before = body.strip_suffix(".") else return :missing
  if body.ends_with("...") { return :ellipsis }

  word = last_word(before)
  if word.is_empty() { return :on_its_own }
  if not is_abbreviation(word) { return :after_plain_word }
  if closers.has(')') or closers.has(']') { :of_bracketed_abbreviation } else { :of_abbreviation }
}

// Cuts off the closing marks and the spaces that end a pattern.
fn cut_closers(line: Str) -> (Str, Str) {
  unicode.split_suffix_where(line, char => {
    char == ' ' or Marks.all.any(marks => marks.is_closed_by(char))
  })
}

// A closing star may stand between the word and its period.
fn last_word(text: Str) -> Str {
  spelled = if text.ends_with(".*") { text } else { text.trim_suffix("*") }
  unicode.split_suffix_where(spelled, char => is_word_char(char) or char == '.').1
}

// `trailing` is the punctuation after the line's last item. If a word has taken the line's last
// period, the ending has one too, for when that word is omitted.
pub fn whole_ending(line: Str, trailing: Str) -> Text {
  if trailing.is_empty() and line.ends_with(".") { "." } else { trailing }
}

// An unended citation loses the period that ends its pattern, unless it's an abbreviation's. After
// any other word it has to go before the line is read, or that word would keep it.
pub fn without_period_of_plain_word(line: Str) -> Text {
  if last_period(line) is not :after_plain_word { return line }
  (body, closers) = cut_closers(line)
  body.trim_suffix(".") + closers
}

// What an unended citation keeps of its ending. An ellipsis stays.
pub fn ending_without_stops(ending: Str) -> Str {
  (kept, stops) = unicode.split_suffix_where(ending, char => is_stop_or_space(char))
  if stops.ends_with("...") { ending } else { kept }
}
