import ./pattern { Placeholder }
import ./pattern_reader

const placeholders: List<Placeholder> = [:field(:title), :field(:volume), :field(:issue), :pages]

fn typed_field(at: Size) -> Text { placeholders[at].as_typed() }

// `values` are the title, the volume, the issue and the pages.
fn by_placeholder(values: [Str; 4]) -> Values {
  Map.of([0, 1, 2, 3], at => (placeholders[at], "{values[at]}"))
}

fn line(text: Str, values: [Str; 4]) -> Line {
  render(pattern_reader.parse(text, placeholders), by_placeholder(values))
}

fn filled(text: Str, values: [Str; 4]) -> Text { line(text, values).plain() }

test "an omitted field takes its punctuation, its marks and its label with it" {
  text = `"{title}," {volume} (no. {issue}): at {pages}.`
  expect filled(text, ["Water", "61", "2", "14"]) == "“Water,” 61 (no. 2): at 14."
  expect filled(text, ["", "61", "2", "14"]) == "61 (no. 2): at 14."
  expect filled(text, ["Water", "", "2", ""]) == "“Water” (no. 2)."
  expect filled(text, ["Water", "61", "", ""]) == "“Water,” 61."
  expect filled(text, ["Water", "", "", ""]) == "“Water.”"
  expect filled(text, ["", "", "", ""]) == ""
}

test "a label such as § is omitted with its field" {
  label = each("§", "¶", "#", "№", "©")
  text = "\{title}, {label}\{issue} \{pages}."
  expect filled(text, ["Water", "", "2", "14"]) == "Water, {label}2 14."
  expect filled(text, ["Water", "", "", "14"]) == "Water, 14."
  expect filled(text, ["", "", "2", ""]) == "{label}2."
}

test "a sign or a word that touches just one field comes and goes with it" {
  (with_pages, without) = (["Water", "61", "", "14"], ["Water", "61", "", ""])
  expect filled(`{title}, {pages}+.`, without) == "Water."
  expect filled(`{title}, {pages}+, {issue}.`, with_pages) == "Water, 14+."
  expect filled(`{title}, @{pages} {volume}.`, without) == "Water, 61."
  expect filled(`{title}, {pages}ff. ({volume}).`, without) == "Water (61)."
  expect filled(`†{title} ({pages}–).`, with_pages) == "†Water (14–)."
}

test "a sign between two fields is a separator, and so is a dash that has a field after it" {
  between = each("+", " + ", " & ", "/", "| ", "— ", " —", ".—")
  text = each("\{title}{between}\{pages}.", "*\{title}*<{between}\{pages}>.")
  expect filled(text, ["Water", "", "", "14"]) == "Water{between}14."
  expect filled(text, ["Water", "", "", ""]) == "Water."
  expect filled(text, ["", "", "", "14"]) == "14."
}

test "a sign in angle brackets stays while any of their fields does" {
  (with_pages, without) = (["Water", "61", "", "14"], ["Water", "61", "", ""])
  expect filled(each(`<{pages} †>, {issue}.`, `<{pages} †> {issue}.`), with_pages) == "14 †."
  expect filled(`{issue}, <† {pages}>.`, with_pages) == "† 14."
  expect filled(`{title}, <† {pages}> {volume}.`, without) == "Water, 61."
  expect filled(`{title}, <{volume}, {pages} †>.`, without) == "Water, 61 †."
  expect filled(`{title}, <† {pages}, {volume}>.`, without) == "Water, † 61."
  expect filled(`<{title} {pages} —> {volume}.`, without) == "Water — 61."
  expect filled(`<{title}, {pages}?>`, without) == "Water?"
}

test "a sign that joins angle brackets to their neighbor is omitted with either" {
  opening = each(`{title} <& {pages}> {volume}.`, `{title}< ◆ {pages}> {volume}.`)
  expect filled(opening, ["", "", "", "14"]) == "14."
  expect filled(opening, ["Water", "61", "", ""]) == "Water 61."

  closing = each(`{title}, <{pages} —> {volume}.`, `{title}, <{pages} ◆ >{volume}.`)
  expect filled(closing, ["", "", "", "14"]) == "14."
  expect filled(closing, ["Water", "61", "", ""]) == "Water, 61."
  expect filled(`<{pages} —> <† {volume}>.`, ["", "", "", "14"]) == "14."
}

test "a sign beside angle brackets isn't omitted with them" {
  text = each(
    `{title} — <& {pages}> {volume}.`,
    `{title} — *<& {pages}>* {volume}.`,
    `{title} <{pages} &> — {volume}.`,
  )
  expect filled(text, ["Water", "61", "", ""]) == "Water — 61."
}

test "angle brackets that hold no field stay" {
  kept = each("Id", "†", "Id †", "† Id")
  text = "\{title}, <{kept}> \{pages}."
  expect filled(text, ["Water", "", "", "14"]) == "Water, {kept} 14."
  expect filled(text, ["Water", "", "", ""]) == "Water, {kept}."
}

test "angle brackets mend each pattern that README.md gives as a limit" {
  (loose, left, mended, right) = each(
    (`{title}, {pages} †.`, "Water †.", `{title}, <{pages} †>.`, "Water."),
    (`{title}, *§* {pages}`, "Water, §", `{title}, <*§* {pages}>`, "Water"),
    (`{issue} Sess. ({volume})`, "Sess. (61)", `<{issue} Sess.> ({volume})`, "(61)"),
  )
  expect filled(loose, ["Water", "61", "", ""]) == left
  expect filled(mended, ["Water", "61", "", ""]) == right
}

test "the fields that remain stay apart" {
  expect filled(`{title}, {volume} {issue}`, ["Water", "", "2", ""]) == "Water, 2"
  expect filled(`{title} {volume}:{issue}`, ["Water", "", "2", ""]) == "Water 2"
  expect filled(`{volume}:{issue} {pages}`, ["", "61", "", "14"]) == "61 14"
  expect filled(`{title} ({volume}, {issue}; {pages})`, ["Water", "", "2", ""]) == "Water (2)"
}

test "an omitted field doesn't let the fields beside it run together" {
  text = each(
    `{volume}({issue}){pages}`,
    `{volume}:{issue}{pages}`,
    `{volume}<({issue}) {pages}>`,
    `*{volume} ({issue})*{pages}`,
  )
  expect filled(text, ["", "61", "", "14"]) == "61 14"
}

test "a parenthesis needs no space in place of an omitted field" {
  expect filled(`{volume}[{issue}]({pages})`, ["", "61", "", "14"]) == "61(14)"
}

test "a period is never doubled" {
  expect filled(`{title}. {volume}.`, ["118th Cong.", "n.d.", "", ""]) == "118th Cong. n.d."
  expect filled(`"{title}".`, ["Who Pays?", "", "", ""]) == "“Who Pays?”"
  expect filled(`*Ibid.*, {pages}.`, ["", "", "", ""]) == "Ibid."
  expect filled(`*Ibid.*, {pages}.`, ["", "", "", "14"]) == "Ibid., 14."
}

test "a comma stays outside the quotes or the italics if the pattern has it there" {
  expect filled(`'{title}', {pages}.`, ["Water", "", "", "14"]) == "‘Water’, 14."
  expect line(`*{title}*, {pages}.`, ["Water", "", "", "14"]).spans
    == [Span { text: "Water", is_italic: true }, Span { text: ", 14.", is_italic: false }]
}

test "a space counts once, on whichever side of a mark it's typed" {
  text = each(`*{title}, *{pages}.`, `<{title}, >{pages}.`, `{title}, < {pages}>.`)
  expect filled(text, ["Water", "", "", "14"]) == "Water, 14."
  expect filled(text, ["Water", "", "", ""]) == "Water."
  expect filled(`"{title}, "{pages}.`, ["Water", "", "", "14"]) == "“Water,” 14."
}

test "a space that only pads a pair of marks is dropped" {
  expect filled(`< {title} >, « {volume} »: * {pages}. *`, ["Water", "61", "", "14"])
    == "Water, «61»: 14."
}

test "a comma or a period stays inside quotes that have a label, or that are in a group" {
  expect filled(`in "{title}," {pages}.`, ["Water", "", "", "14"]) == "in “Water,” 14."
  expect filled(`*"{title}," {volume}*.`, ["Water", "", "", ""]) == "“Water.”"
}

test "an omitted field never leaves a comma inside parentheses or brackets" {
  expect filled(`({title}.) {volume}, {pages}.`, ["Water", "61", "", "14"]) == "(Water.) 61, 14."
  expect filled(`({title}.) {volume}, {pages}.`, ["Water", "", "", "14"]) == "(Water), 14."
  expect filled(`["{title}."] {volume}, {pages}.`, ["Water", "", "", "14"]) == "[“Water”], 14."
}

test "an omitted field's comma isn't left before a bracket" {
  expect filled(`{title}, {volume} [{issue}]`, ["Water", "", "2", ""]) == "Water [2]"
}

test "words aren't omitted with a field in another clause" {
  stop = each(",", ".", ";")
  expect filled("\{title}{stop} Hearing, \{pages}", ["", "", "", ""]) == "Hearing"
}

test "an ellipsis loses only the period that would be doubled" {
  expect filled(`{title}... {pages}`, [each("Inc", "Inc."), "", "", "14"]) == "Inc... 14"
}

test "italics within italics are upright" {
  expect line(`*{title} (*{volume}*)*`, ["Water", "61", "", ""]).spans.map(span => span.is_italic)
    == [true, false, true]
}

test "a value is never read as a pattern" {
  expect filled(`{title}.`, [`*{pages}* (<a>`, "", "", "14"]) == `*{pages}* (<a>.`
}

const separators = [", ", ". ", "; ", ": ", " ", " — "]
type Separator = Int where 0 <= it < separators.size

// A field in marks or with a label, which mustn't be left behind if it's omitted.
data OmissibleField { separator: Separator, wrapping: Wrapping, is_given: Bool }

type Wrapping = Int where 0 <= it < wrappings.size
const wrappings = ["_", "(_)", "\"_\"", "*_*", "[no _]", "no _"]

test "no pattern leaves stray punctuation, or loses a value" (
  parts: [OmissibleField; 4],
  outer: Wrapping,
) {
  var text = "", values = ["", "", "", ""]
  for at, part in parts {
    if at > 0 { text += separators[part.separator] }
    text += wrappings[part.wrapping].replace("_", typed_field(at))
    if part.is_given { values[at] = "x" }
  }

  // Fold each well-formed part of the result back into an x. Anything that's left is stray.
  var rest = filled(wrappings[outer].replace("_", "<{text}>") + ".", values)
  expect rest.count("x") == parts.count(part => part.is_given)
  for _ in 0..6 {
    for whole in ["no x", "(x)", "[x]", "“x”"] { rest = rest.replace(whole, "x") }
    for separator in separators { rest = rest.replace("x{separator}x", "x") }
  }

  expect rest == if parts.any(part => part.is_given) { "x." } else { "" }
}

// A field whose comma or period has to be printed once, and on the right side of its marks. The
// marks `tuck` if the punctuation that follows is typed inside them.
data PunctuatedField {
  separator: Separator,
  marks: TypedMarks,
  tucks: Bool,
  has_label: Bool,
  value: PunctuatedValue?,
}

// How each pair of marks is typed, and how it's printed.
table TypedMarks | opener: Str | closer: Str | printed_opener: Str | printed_closer: Str {
  bare           | ""          | ""          | ""                  | ""
  invisible      | "<"         | ">"         | ""                  | ""
  italics        | "*"         | "*"         | ""                  | ""
  double_quotes  | "\""        | "\""        | "“"                 | "”"
  single_quotes  | "'"         | "'"         | "‘"                 | "’"
  parentheses    | "("         | ")"         | "("                 | ")"
}

type PunctuatedValue = Int where 0 <= it < punctuated_values.size
const punctuated_values = ["x", "x.", "x?", "x!", "“x?”", "x (x.)"]
const sentences = ["x.", "x?", "x!", "“x?”"]

// The separator after a field, which is the pattern's ending for the last.
fn following(parts: [PunctuatedField], at: Int, ending: Str) -> Str {
  if at + 1 < parts.size { separators[parts[at + 1].separator] } else { ending }
}

// Returns the part of that separator that's typed inside the field's marks, and then the rest.
fn split_following(parts: [PunctuatedField], at: Int, ending: Str) -> (Str, Str) {
  separator = following(parts, at, ending)
  size = if parts[at].tucks { separator.cut(' ').0.size } else { 0 }
  (separator[..size], separator[size..])
}

fn typed_pattern(parts: [PunctuatedField], ending: Str) -> Text {
  var text = ""
  for at, part in parts {
    marks = part.marks
    (inside, outside) = split_following(parts, at, ending)
    if part.has_label { text += "in " }
    text += "{marks.opener}\{{placeholders[at].word()}}{inside}{marks.closer}{outside}"
  }

  text
}

// Of the separators between two fields that are given, the last with punctuation is kept, but
// there's only a space before a parenthesis.
fn kept_separator(parts: [PunctuatedField], at: Int, next: Int) -> Str {
  own = separators[parts[next].separator]
  if parts[next].marks is :parentheses and not parts[next].has_label { return own }
  last = parts[at + 1..next + 1].last_where(part => separators[part.separator] != " ")
  if last is some(part) { separators[part.separator] } else { own }
}

// What README.md says that the pattern prints, worked out a field at a time.
fn expected_text(parts: [PunctuatedField], typed_ending: Str, ending: Str) -> Text {
  var text = ""
  for at, part in parts {
    value = punctuated_values[part.value else continue]
    marks = part.marks
    next = parts[at + 1..].find_where(later => later.value is not none)
    separator = if next is some(skipped) {
      kept_separator(parts, at, at + 1 + skipped)
    } else {
      ending
    }

    is_inside = split_following(parts, at, typed_ending).0 != ""
      and (separator.starts_with(".") or (separator.starts_with(",") and marks != :parentheses))
    is_doubled =
      separator.starts_with(".") and sentences.has(value) and (is_inside or marks != :parentheses)
    if part.has_label { text += "in " }
    (shown, closer) = if marks is :double_quotes and value == "“x?”" {
      ("‘x?", "’”")
    } else {
      (value, marks.printed_closer)
    }

    text += "{marks.printed_opener}{shown}"
    if not is_inside { text += closer }
    if not is_doubled { text += separator.first_bytes(1) }
    if is_inside { text += closer }
    text += separator[separator.first_bytes(1).size..]
  }

  text
}

fn check_punctuation(parts: [PunctuatedField]) {
  var values = ["", "", "", ""]
  for at, part in parts {
    if part.value is some(choice) { values[at] = punctuated_values[choice] }
  }

  expect filled(typed_pattern(parts, "."), values) == expected_text(parts, ".", ".")

  // Unended, it prints as if it had no ending.
  unended = pattern_reader.parse_unended(typed_pattern(parts, "."), placeholders)
  expect render(unended, by_placeholder(values)).plain() == expected_text(parts, ".", "")

  // Marks that aren't printed make no difference, and parentheses hold all but the final period.
  bare = typed_pattern(parts, "")
  expect filled("<{bare}>.", values) == expected_text(parts, "", ".")
  inner = expected_text(parts, "", "")
  expect filled("({bare}).", values) == if inner == "" { "" } else { "({inner})." }
}

test "each stop prints once, on the right side of its marks, whatever the values end in" (
  parts: [PunctuatedField; 4],
) {
  check_punctuation(parts)
}

test "so does the stop after any one field, whichever separator an omitted field leaves there" {
  (marks, tucks, has_label) = (each(TypedMarks.all), each(false, true), each(false, true))
  for value in 0..punctuated_values.size {
    for own in 0..separators.size {
      first = PunctuatedField { separator: 0, marks, tucks, has_label, value }
      omitted = PunctuatedField {
        separator: own,
        marks: :bare,
        tucks: false,
        has_label: false,
        value: none,
      }

      check_punctuation([first, omitted])
      for inherited in 0..separators.size {
        check_punctuation([
          first,
          omitted,
          PunctuatedField { ..omitted, separator: inherited, value: 0 },
        ])
      }
    }
  }
}

// A field in a pattern that's short of spaces, so that often only its marks set it apart.
data TouchingField { separator: TightSeparator, wrapping: TightWrapping }

type TightSeparator = Int where 0 <= it < tight_separators.size
const tight_separators = ["", "", "", ":", " ", ", "]

type TightWrapping = Int where 0 <= it < tight_wrappings.size
const tight_wrappings = ["_", "(_)", "[_]", "\"_\"", "*_*", "no _"]

// The fields from `first` to `last` are put in angle brackets.
fn tight_pattern(parts: [TouchingField], first: Int, last: Int) -> Text {
  var text = ""
  for at, part in parts {
    if at > 0 { text += tight_separators[part.separator] }
    if at == first { text += "<" }
    text += tight_wrappings[part.wrapping].replace("_", typed_field(at))
    if at == last { text += ">" }
  }

  text
}

const digits = ["1", "2", "3", "4"]

// Every choice of which fields are omitted. Each one that's given is a digit of its own.
const omissions: List<[Str; 4]> = List.filled_by(16, given => {
  var values = digits
  for at in 0..4 {
    if ((given >> at) & 1) == 0 { values[at] = "" }
  }

  values
})

test "two fields touch only if they do when none is omitted" (parts: [TouchingField; 4]) {
  for (first, last) in [(0, 3), (0, 1), (0, 2), (1, 2), (1, 3), (2, 3)] {
    text = tight_pattern(parts, first, last)
    whole = filled(text, digits)
    for values in omissions {
      given = values.filter(value => value != "")
      for at in 1..given.size {
        pair = given[at - 1] + given[at]
        expect filled(text, values).contains(pair) == whole.contains(pair)
      }
    }
  }
}

// A place in a text, counted round and round.
type Offset = Int where 0 <= it < 32

test "a pattern prints as it's typed, wherever its unprinted marks are put" (
  between: [Separator; 3],
  offsets: [Offset; 4],
  has_italics_inside: Bool,
) {
  var text = "1"
  for at, choice in between { text += separators[choice] + digits[at + 1] }
  text += "."

  // One pair of marks is inside the other, and each has a field in it.
  chars = text.char_list()
  places = offsets.map(offset => offset % (chars.size + 1)).sorted()
  if not chars[places[1]..places[2]].any(char => char.is_digit()) { return }
  marks = if has_italics_inside { ["<", "*", "*", ">"] } else { ["*", "<", ">", "*"] }

  var pieces = chars.map(char => "{char}")
  for at in reverse 0..4 { pieces.insert(places[at], marks[at]) }
  var typed = pieces.join("")
  for at, digit in digits { typed = typed.replace(digit, typed_field(at)) }
  expect filled(typed, digits) == text
}

// A field with whatever is typed right up against it.
data FieldWithAttachments {
  prefix: Prefix,
  suffix: Suffix,
  marks: TypedMarks,
  separator: Separator,
}

type Prefix = Int where 0 <= it < prefixes.size
const prefixes = ["", "§", "@", "$", "†~", "p."]

type Suffix = Int where 0 <= it < suffixes.size
const suffixes = ["", "+", "%", "°†", "ff", "th+"]

test "all that touches just one field is printed with it, and omitted with it" (
  parts: [FieldWithAttachments; 4],
) {
  var text = ""
  for at, part in parts {
    marks = part.marks
    if at > 0 { text += separators[part.separator] }
    field = "{prefixes[part.prefix]}\{{placeholders[at].word()}}{suffixes[part.suffix]}"
    text += "{marks.opener}{field}{marks.closer}"
  }

  for values in omissions {
    var rest = filled("{text}.", values)
    for at, part in parts {
      if values[at] == "" { continue }
      adorned = "{prefixes[part.prefix]}{values[at]}{suffixes[part.suffix]}"
      expect rest.contains(adorned)
      rest = rest.replace(adorned, "")
    }

    expect rest.chars.all(char => " ,.;:—“”‘’()".contains("{char}"))
  }
}

// A field in angle brackets with a word or a sign.
data BracketedField { separator: SignlessSeparator, sign: Sign, bracketing: Bracketing }

type Sign = Int where 0 <= it < signs.size
const signs = ["†", "‡‡", "+", "$", "%", "→", "&", "—", "/", "|", "•", "…", "?", "† —", "§", "ff"]

type SignlessSeparator = Int where 0 <= it < signless_separators.size
const signless_separators = [", ", ". ", "; ", ": ", " ", " "]

type Bracketing = Int where 0 <= it < bracketings.size

// The _ stands for the field, and the ~ for the sign.
const bracketings = [
  "<_>", "<_ ~>", "<~ _>", "<_~>", "<~_>", "<~ _ ~>", "<_, ~>", "<~, _>", "<(_) ~>", "<*_ ~*>",
  "*<~ _>*", "<<_ ~> ~>", "<~ <~ _>>", "<no _ ~>",
]

test "all that's in angle brackets is printed with their field, and omitted with it" (
  parts: [BracketedField; 4],
) {
  var text = "", whole = ""
  for at, part in parts {
    typed = bracketings[part.bracketing].replace("~", signs[part.sign])
    separator = if at == 0 { "x, " } else { signless_separators[part.separator] }
    text += separator + typed.replace("_", typed_field(at))
    whole += separator + typed.replace("_", digits[at])
  }

  // A period isn't printed after a question mark that ends a word.
  for unprinted in ["<", ">", "*"] { whole = whole.replace(unprinted, "") }
  expect filled("{text}.", digits).replace("?.", "?") == "{whole}.".replace("?.", "?")

  for values in omissions {
    var kept = ""
    for at, part in parts {
      if values[at] != "" {
        kept += bracketings[part.bracketing].replace("~", signs[part.sign])
      }
    }

    shown = filled("{text}.", values)
    for char in signs.join("").replace(" ", "").chars {
      expect shown.count("{char}") <= kept.count("{char}")
    }

    expect ["  ", " ,", " .", " ;", " :", ",."].filter(stray => shown.contains(stray)) == []
  }
}

// A part of a title, and what joins it to the part before.
data QuotedPhrase { joiner: Joiner, words: Words, quotes: TypedQuotes? }

type Joiner = Int where 0 <= it < joiners.size
const joiners = [" ", ", ", ": ", "—", "/", " and "]

type Words = Int where 0 <= it < phrases.size
const phrases = ["Waters", "Nation's Waters", `the 12" Main`, "Route 66", "§ 4 (b)", "the ‘Act’"]

type TypedQuotes = Int where 0 <= it < typed_quotes.size
const typed_quotes = [`"_"`, "“_”", `“_"`, `"_”`, `("_")`, "“On “_” Now”"]

test "a field's pairs of double quotes are single inside a pattern's, and nowhere else" (
  parts: [QuotedPhrase; 3],
) {
  var typed = "", nested = ""
  for at, part in parts {
    joiner = if at == 0 { "" } else { joiners[part.joiner] }
    double = if part.quotes is some(choice) { typed_quotes[choice] } else { "_" }
    single = double.replace(`"_`, "‘_").replace("“", "‘").replace(`"`, "’").replace("”", "’")
    typed += joiner + double.replace("_", phrases[part.words])
    nested += joiner + single.replace("_", phrases[part.words])
  }

  ends_in_pair = nested.ends_with("’") and not typed.ends_with("’")
  (inside, closer) = if ends_in_pair { (nested.trim_suffix("’"), "’") } else { (nested[..], "") }
  values = [typed[..], "61", "", ""]
  expect filled(`"{title}," {volume}`, values) == "“{inside},{closer}” 61"
  expect filled(`"*{title}*," {pages}.`, values) == "“{inside}.{closer}”"
  expect filled(`"{title}, {volume}"`, values) == "“{inside},{closer} 61”"
  expect filled(`"{title}: {volume}"`, values) == "“{nested}: 61”"
  expect filled(`"{title}", {volume}`, values) == "“{nested}”, 61"
  expect filled(`"({title})," {volume}`, values) == "“({nested}),” 61"
  expect filled(`"{volume}," {title}.`, values) == "“61,” {typed}."
  expect filled(`'{title},' {volume}`, values) == "‘{typed},’ 61"
}

test "a quote that has no partner is printed as it's typed" {
  title = each(
    `12" and 16" Mains`,
    `A 12"x16" Sign`,
    `Width 12"`,
    `"Waters`,
    "Waters”",
    "”a“",
    `"`,
    "States’",
  )
  expect filled(`"{title}," {volume}`, [title, "61", "", ""]) == "“{title},” 61"
}

test "straight quotes pair up even with no spaces around them" {
  expect filled(`"{title}."`, [`关于"水"的`, "", "", ""]) == "“关于‘水’的.”"
}

// The word has a period, which is typed on one side of its closing star and then on the other.
data FieldWithItalicWord { separator: Separator, word: ItalicWord, place: WordPlace }

type ItalicWord = Int where 0 <= it < italic_words.size
const italic_words = ["et seq", "Sess", "ff", "U.S.C", "Anm", "supra"]

type WordPlace = Int where 0 <= it < word_places.size

// The _ stands for the field, and the ~ for the word with its closing star and its period.
const word_places = [
  "_",
  "_ *~",
  "*~ _",
  "<_ *~>",
  "<*~ _>",
  "(_ *~)",
  `"_ *~"`,
  "*_ ~",
  "*_~",
  "*x, _ ~",
]

test "a word's period prints the same on either side of its closing star" (
  parts: [FieldWithItalicWord; 3],
) {
  var inside = "", outside = ""
  for at, part in parts {
    typed = separators[part.separator] + word_places[part.place].replace("_", typed_field(at))
    inside += typed.replace("~", "{italic_words[part.word]}.*")
    outside += typed.replace("~", "{italic_words[part.word]}*.")
  }

  for values in omissions {
    expect filled(outside + `, {pages}.`, values) == filled(inside + `, {pages}.`, values)
  }

  // So it does where it ends the pattern, and a remark or another citation follows.
  unended = [inside, outside].map(text => pattern_reader.parse_unended(text, placeholders))
  values = by_placeholder(digits)
  expect render(unended[0], values).plain() == render(unended[1], values).plain()
  expect pattern_reader.ends_in_period(inside) == pattern_reader.ends_in_period(outside)
}

test "a period after the closing star is upright, and an ellipsis there is a separator" {
  expect line(`{title}, *{pages} et seq*., {issue}`, digits).spans == [
    Span { text: "1, ", is_italic: false },
    Span { text: "4 et seq", is_italic: true },
    Span { text: "., 3", is_italic: false },
  ]
  expect filled(`*see*... {pages}.`, digits) == "see... 4."
  expect filled(`*see*... {pages}.`, ["", "", "", ""]) == "see."
}

test "a period after the closing star still ends the pattern, once" {
  text = each(`{title}, *{pages} et seq*.`, `{title}, <{pages} *et seq*.>.`)
  expect filled(text, digits) == "1, 4 et seq."
  expect filled(text, ["1", "", "", ""]) == "1."
}

type PeriodPlace = Int where 0 <= it < period_places.size

// The period in each of these belongs to the field, or to what's printed with it.
const period_places = [
  "_", "_.", "<_.>", "(_.)", "*_*.", "*_.*", "<_+.>", "<_ *ff*.>", "(_ *ff*.)", "<_ [sic].>",
]

test "a pattern prints as if an omitted field and its period had never been in it" (
  choices: [PeriodPlace; 3],
) {
  for stop in [", ", "; ", ": "] {
    for values in omissions {
      var whole = "<x>", without = "<x>"
      for at, choice in choices {
        // The separator before an omitted field gives way to the one after it, and so does a period
        // there that isn't a word's.
        gives_way = values[at] != "" and at < 2 and values[at + 1] == ""
        var kept = "{period_places[choice]}"
        if gives_way and not kept.contains("ff") { kept = kept.replace(".", "") }
        field = typed_field(at)
        whole += stop + period_places[choice].replace("_", field)
        if values[at] != "" { without += stop + kept.replace("_", field) }
      }

      expect filled("{whole}{stop}<y>.", values) == filled("{without}{stop}<y>.", values)
    }
  }
}
