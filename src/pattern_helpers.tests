// Fills in a pattern of four fields, for the tests of how patterns are read, laid out and typeset.
import ./layout { Values }
import ./pattern { Placeholder }
import ./pattern_reader
import ./typeset { Line, render }

pub const placeholders: List<Placeholder> = [
  :field(:title),
  :field(:volume),
  :field(:issue),
  :pages,
]

pub fn typed_field(at: Size) -> Text { placeholders[at].as_typed() }

// `values` are the title, the volume, the issue and the pages.
pub fn by_placeholder(values: [Str; 4]) -> Values {
  Map.of([0, 1, 2, 3], at => (placeholders[at], "{values[at]}"))
}

pub fn line(text: Str, values: [Str; 4]) -> Line {
  render(pattern_reader.parse(text, placeholders), by_placeholder(values))
}

pub fn filled(text: Str, values: [Str; 4]) -> Text { line(text, values).plain() }

pub const digits = ["1", "2", "3", "4"]

// Every choice of which fields are omitted. Each one that's given is a digit of its own.
pub const omissions: List<[Str; 4]> = List.filled_by(16, given => {
  var values = digits
  for at in 0..4 {
    if ((given >> at) & 1) == 0 { values[at] = "" }
  }

  values
})

pub const separators = [", ", ". ", "; ", ": ", " ", " — "]
pub type Separator = Int where 0 <= it < separators.size

// How each pair of marks is typed, and how it's printed.
pub table TypedMarks | opener: Str | closer: Str | printed_opener: Str | printed_closer: Str {
  bare               | ""          | ""          | ""                  | ""
  invisible          | "<"         | ">"         | ""                  | ""
  italics            | "*"         | "*"         | ""                  | ""
  double_quotes      | "\""        | "\""        | "“"                 | "”"
  single_quotes      | "'"         | "'"         | "‘"                 | "’"
  parentheses        | "("         | ")"         | "("                 | ")"
}
