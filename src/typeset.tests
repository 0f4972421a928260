import ./pattern_helpers {
  Separator, TypedMarks, by_placeholder, digits, filled, line, omissions, placeholders, separators,
  typed_field,
}
import ./pattern_reader

test "a label such as § is omitted with its field" {
  label = each("§", "¶", "#", "№", "©")
  text = "\{title}, {label}\{issue} \{pages}."
  expect filled(text, ["Water", "", "2", "14"]) == "Water, {label}2 14."
  expect filled(text, ["Water", "", "", "14"]) == "Water, 14."
  expect filled(text, ["", "", "2", ""]) == "{label}2."
}

test "a sign or a word that touches just one field comes and goes with it" {
  (with_pages, without) = (["Water", "61", "", "14"], ["Water", "61", "", ""])
  expect filled(`{title}, {pages}+.`, without) == "Water."
  expect filled(`{title}, {pages}+, {issue}.`, with_pages) == "Water, 14+."
  expect filled(`{title}, @{pages} {volume}.`, without) == "Water, 61."
  expect filled(`{title}, {pages}ff. ({volume}).`, without) == "Water (61)."
  expect filled(`†{title} ({pages}–).`, with_pages) == "†Water (14–)."
}

test "a sign between two fields is a separator, and so is a dash that has a field after it" {
  between = each("+", " + ", " & ", "/", "| ", "— ", " —", ".—")
  text = each("\{title}{between}\{pages}.", "*\{title}*<{between}\{pages}>.")
  expect filled(text, ["Water", "", "", "14"]) == "Water{between}14."
  expect filled(text, ["Water", "", "", ""]) == "Water."
  expect filled(text, ["", "", "", "14"]) == "14."
}

test "a sign in angle brackets stays while any of their fields does" {
  (with_pages, without) = (["Water", "61", "", "14"], ["Water", "61", "", ""])
  expect filled(each(`<{pages} †>, {issue}.`, `<{pages} †> {issue}.`), with_pages) == "14 †."
  expect filled(`{issue}, <† {pages}>.`, with_pages) == "† 14."
  expect filled(`{title}, <† {pages}> {volume}.`, without) == "Water, 61."
  expect filled(`{title}, <{volume}, {pages} †>.`, without) == "Water, 61 †."
  expect filled(`{title}, <† {pages}, {volume}>.`, without) == "Water, † 61."
  expect filled(`<{title} {pages} —> {volume}.`, without) == "Water — 61."
  expect filled(`<{title}, {pages}?>`, without) == "Water?"
}

test "a sign that joins angle brackets to their neighbor is omitted with either" {
  opening = each(`{title} <& {pages}> {volume}.`, `{title}< ◆ {pages}> {volume}.`)
  expect filled(opening, ["", "", "", "14"]) == "14."
  expect filled(opening, ["Water", "61", "", ""]) == "Water 61."

  closing = each(`{title}, <{pages} —> {volume}.`, `{title}, <{pages} ◆ >{volume}.`)
  expect filled(closing, ["", "", "", "14"]) == "14."
  expect filled(closing, ["Water", "61", "", ""]) == "Water, 61."
  expect filled(`<{pages} —> <† {volume}>.`, ["", "", "", "14"]) == "14."
}

test "a sign beside angle brackets isn't omitted with them" {
  text = each(
    `{title} — <& {pages}> {volume}.`,
    `{title} — *<& {pages}>* {volume}.`,
    `{title} <{pages} &> — {volume}.`,
  )
  expect filled(text, ["Water", "61", "", ""]) == "Water — 61."
}

test "angle brackets that hold no field stay" {
  kept = each("Id", "†", "Id †", "† Id")
  text = "\{title}, <{kept}> \{pages}."
  expect filled(text, ["Water", "", "", "14"]) == "Water, {kept} 14."
  expect filled(text, ["Water", "", "", ""]) == "Water, {kept}."
}

test "angle brackets mend each pattern that README.md gives as a limit" {
  (loose, left, mended, right) = each(
    (`{title}, {pages} †.`, "Water †.", `{title}, <{pages} †>.`, "Water."),
    (`{title}, *§* {pages}`, "Water, §", `{title}, <*§* {pages}>`, "Water"),
    (`{issue} Sess. ({volume})`, "Sess. (61)", `<{issue} Sess.> ({volume})`, "(61)"),
  )
  expect filled(loose, ["Water", "61", "", ""]) == left
  expect filled(mended, ["Water", "61", "", ""]) == right
}

test "a period is never doubled" {
  expect filled(`{title}. {volume}.`, ["118th Cong.", "n.d.", "", ""]) == "118th Cong. n.d."
  expect filled(`"{title}".`, ["Who Pays?", "", "", ""]) == "“Who Pays?”"
  expect filled(`*Ibid.*, {pages}.`, ["", "", "", ""]) == "Ibid."
  expect filled(`*Ibid.*, {pages}.`, ["", "", "", "14"]) == "Ibid., 14."
}

test "a comma stays outside the quotes or the italics if the pattern has it there" {
  expect filled(`'{title}', {pages}.`, ["Water", "", "", "14"]) == "‘Water’, 14."
  expect line(`*{title}*, {pages}.`, ["Water", "", "", "14"]).spans
    == [Span { text: "Water", is_italic: true }, Span { text: ", 14.", is_italic: false }]
}

test "a space counts once, on whichever side of a mark it's typed" {
  text = each(`*{title}, *{pages}.`, `<{title}, >{pages}.`, `{title}, < {pages}>.`)
  expect filled(text, ["Water", "", "", "14"]) == "Water, 14."
  expect filled(text, ["Water", "", "", ""]) == "Water."
  expect filled(`"{title}, "{pages}.`, ["Water", "", "", "14"]) == "“Water,” 14."
}

test "a space that only pads a pair of marks is dropped" {
  expect filled(`< {title} >, « {volume} »: * {pages}. *`, ["Water", "61", "", "14"])
    == "Water, «61»: 14."
}

test "a comma or a period stays inside quotes that have a label, or that are in a group" {
  expect filled(`in "{title}," {pages}.`, ["Water", "", "", "14"]) == "in “Water,” 14."
  expect filled(`*"{title}," {volume}*.`, ["Water", "", "", ""]) == "“Water.”"
}

test "an omitted field never leaves a comma inside parentheses or brackets" {
  expect filled(`({title}.) {volume}, {pages}.`, ["Water", "61", "", "14"]) == "(Water.) 61, 14."
  expect filled(`({title}.) {volume}, {pages}.`, ["Water", "", "", "14"]) == "(Water), 14."
  expect filled(`["{title}."] {volume}, {pages}.`, ["Water", "", "", "14"]) == "[“Water”], 14."
}

test "words aren't omitted with a field in another clause" {
  stop = each(",", ".", ";")
  expect filled("\{title}{stop} Hearing, \{pages}", ["", "", "", ""]) == "Hearing"
}

test "an ellipsis loses only the period that would be doubled" {
  expect filled(`{title}... {pages}`, [each("Inc", "Inc."), "", "", "14"]) == "Inc... 14"
}

test "italics within italics are upright" {
  expect line(`*{title} (*{volume}*)*`, ["Water", "61", "", ""]).spans.map(span => span.is_italic)
    == [true, false, true]
}

// A field whose comma or period has to be printed once, and on the right side of its marks. The
// marks `tuck` if the punctuation that follows is typed inside them.
data PunctuatedField {
  separator: Separator,
  marks: TypedMarks,
  tucks: Bool,
  has_label: Bool,
  value: PunctuatedValue?,
}

type PunctuatedValue = Int where 0 <= it < punctuated_values.size
const punctuated_values = ["x", "x.", "x?", "x!", "“x?”", "x (x.)"]
const sentences = ["x.", "x?", "x!", "“x?”"]

// The separator after a field, which is the pattern's ending for the last.
fn following(parts: [PunctuatedField], at: Int, ending: Str) -> Str {
  if at + 1 < parts.size { separators[parts[at + 1].separator] } else { ending }
}

// Returns the part of that separator that's typed inside the field's marks, and then the rest.
fn split_following(parts: [PunctuatedField], at: Int, ending: Str) -> (Str, Str) {
  separator = following(parts, at, ending)
  size = if parts[at].tucks { separator.cut(' ').0.size } else { 0 }
  (separator[..size], separator[size..])
}

fn typed_pattern(parts: [PunctuatedField], ending: Str) -> Text {
  var text = ""
  for at, part in parts {
    marks = part.marks
    (inside, outside) = split_following(parts, at, ending)
    if part.has_label { text += "in " }
    text += "{marks.opener}\{{placeholders[at].word()}}{inside}{marks.closer}{outside}"
  }

  text
}

// Of the separators between two fields that are given, the last with punctuation is kept, but
// there's only a space before a parenthesis.
fn kept_separator(parts: [PunctuatedField], at: Int, next: Int) -> Str {
  own = separators[parts[next].separator]
  if parts[next].marks is :parentheses and not parts[next].has_label { return own }
  last = parts[at + 1..next + 1].last_where(part => separators[part.separator] != " ")
  if last is some(part) { separators[part.separator] } else { own }
}

// What README.md says that the pattern prints, worked out a field at a time.
fn expected_text(parts: [PunctuatedField], typed_ending: Str, ending: Str) -> Text {
  var text = ""
  for at, part in parts {
    value = punctuated_values[part.value else continue]
    marks = part.marks
    next = parts[at + 1..].find_where(later => later.value is not none)
    separator = if next is some(skipped) {
      kept_separator(parts, at, at + 1 + skipped)
    } else {
      ending
    }

    is_inside = split_following(parts, at, typed_ending).0 != ""
      and (separator.starts_with(".") or (separator.starts_with(",") and marks != :parentheses))
    is_doubled =
      separator.starts_with(".") and sentences.has(value) and (is_inside or marks != :parentheses)
    if part.has_label { text += "in " }
    (shown, closer) = if marks is :double_quotes and value == "“x?”" {
      ("‘x?", "’”")
    } else {
      (value, marks.printed_closer)
    }

    text += "{marks.printed_opener}{shown}"
    if not is_inside { text += closer }
    if not is_doubled { text += separator.first_bytes(1) }
    if is_inside { text += closer }
    text += separator[separator.first_bytes(1).size..]
  }

  text
}

fn check_punctuation(parts: [PunctuatedField]) {
  var values = ["", "", "", ""]
  for at, part in parts {
    if part.value is some(choice) { values[at] = punctuated_values[choice] }
  }

  expect filled(typed_pattern(parts, "."), values) == expected_text(parts, ".", ".")

  // Unended, it prints as if it had no ending.
  unended = pattern_reader.parse_unended(typed_pattern(parts, "."), placeholders)
  expect render(unended, by_placeholder(values)).plain() == expected_text(parts, ".", "")

  // Marks that aren't printed make no difference, and parentheses hold all but the final period.
  bare = typed_pattern(parts, "")
  expect filled("<{bare}>.", values) == expected_text(parts, "", ".")
  inner = expected_text(parts, "", "")
  expect filled("({bare}).", values) == if inner == "" { "" } else { "({inner})." }
}

test "each stop prints once, on the right side of its marks, whatever the values end in" (
  parts: [PunctuatedField; 4],
) {
  check_punctuation(parts)
}

test "so does the stop after any one field, whichever separator an omitted field leaves there" {
  (marks, tucks, has_label) = (each(TypedMarks.all), each(false, true), each(false, true))
  for value in 0..punctuated_values.size {
    for own in 0..separators.size {
      first = PunctuatedField { separator: 0, marks, tucks, has_label, value }
      omitted = PunctuatedField {
        separator: own,
        marks: :bare,
        tucks: false,
        has_label: false,
        value: none,
      }

      check_punctuation([first, omitted])
      for inherited in 0..separators.size {
        check_punctuation([
          first,
          omitted,
          PunctuatedField { ..omitted, separator: inherited, value: 0 },
        ])
      }
    }
  }
}

// A place in a text, counted round and round.
type Offset = Int where 0 <= it < 32

test "a pattern prints as it's typed, wherever its unprinted marks are put" (
  between: [Separator; 3],
  offsets: [Offset; 4],
  has_italics_inside: Bool,
) {
  var text = "1"
  for at, choice in between { text += separators[choice] + digits[at + 1] }
  text += "."

  // One pair of marks is inside the other, and each has a field in it.
  chars = text.char_list()
  places = offsets.map(offset => offset % (chars.size + 1)).sorted()
  if not chars[places[1]..places[2]].any(char => char.is_digit()) { return }
  marks = if has_italics_inside { ["<", "*", "*", ">"] } else { ["*", "<", ">", "*"] }

  var pieces = chars.map(char => "{char}")
  for at in reverse 0..4 { pieces.insert(places[at], marks[at]) }
  var typed = pieces.join("")
  for at, digit in digits { typed = typed.replace(digit, typed_field(at)) }
  expect filled(typed, digits) == text
}

// A field with whatever is typed right up against it.
data FieldWithAttachments {
  prefix: Prefix,
  suffix: Suffix,
  marks: TypedMarks,
  separator: Separator,
}

type Prefix = Int where 0 <= it < prefixes.size
const prefixes = ["", "§", "@", "$", "†~", "p."]

type Suffix = Int where 0 <= it < suffixes.size
const suffixes = ["", "+", "%", "°†", "ff", "th+"]

test "all that touches just one field is printed with it, and omitted with it" (
  parts: [FieldWithAttachments; 4],
) {
  var text = ""
  for at, part in parts {
    marks = part.marks
    if at > 0 { text += separators[part.separator] }
    field = "{prefixes[part.prefix]}\{{placeholders[at].word()}}{suffixes[part.suffix]}"
    text += "{marks.opener}{field}{marks.closer}"
  }

  for values in omissions {
    var rest = filled("{text}.", values)
    for at, part in parts {
      if values[at] == "" { continue }
      adorned = "{prefixes[part.prefix]}{values[at]}{suffixes[part.suffix]}"
      expect rest.contains(adorned)
      rest = rest.replace(adorned, "")
    }

    expect rest.chars.all(char => " ,.;:—“”‘’()".contains("{char}"))
  }
}

// A field in angle brackets with a word or a sign.
data BracketedField { separator: SignlessSeparator, sign: Sign, bracketing: Bracketing }

type Sign = Int where 0 <= it < signs.size
const signs = ["†", "‡‡", "+", "$", "%", "→", "&", "—", "/", "|", "•", "…", "?", "† —", "§", "ff"]

type SignlessSeparator = Int where 0 <= it < signless_separators.size
const signless_separators = [", ", ". ", "; ", ": ", " ", " "]

type Bracketing = Int where 0 <= it < bracketings.size

// The _ stands for the field, and the ~ for the sign.
const bracketings = [
  "<_>", "<_ ~>", "<~ _>", "<_~>", "<~_>", "<~ _ ~>", "<_, ~>", "<~, _>", "<(_) ~>", "<*_ ~*>",
  "*<~ _>*", "<<_ ~> ~>", "<~ <~ _>>", "<no _ ~>",
]

test "all that's in angle brackets is printed with their field, and omitted with it" (
  parts: [BracketedField; 4],
) {
  var text = "", whole = ""
  for at, part in parts {
    typed = bracketings[part.bracketing].replace("~", signs[part.sign])
    separator = if at == 0 { "x, " } else { signless_separators[part.separator] }
    text += separator + typed.replace("_", typed_field(at))
    whole += separator + typed.replace("_", digits[at])
  }

  // A period isn't printed after a question mark that ends a word.
  for unprinted in ["<", ">", "*"] { whole = whole.replace(unprinted, "") }
  expect filled("{text}.", digits).replace("?.", "?") == "{whole}.".replace("?.", "?")

  for values in omissions {
    var kept = ""
    for at, part in parts {
      if values[at] != "" {
        kept += bracketings[part.bracketing].replace("~", signs[part.sign])
      }
    }

    shown = filled("{text}.", values)
    for char in signs.join("").replace(" ", "").chars {
      expect shown.count("{char}") <= kept.count("{char}")
    }

    expect ["  ", " ,", " .", " ;", " :", ",."].filter(stray => shown.contains(stray)) == []
  }
}

// The word has a period, which is typed on one side of its closing star and then on the other.
data FieldWithItalicWord { separator: Separator, word: ItalicWord, place: WordPlace }

type ItalicWord = Int where 0 <= it < italic_words.size
const italic_words = ["et seq", "Sess", "ff", "U.S.C", "Anm", "supra"]

type WordPlace = Int where 0 <= it < word_places.size

// The _ stands for the field, and the ~ for the word with its closing star and its period.
const word_places = [
  "_",
  "_ *~",
  "*~ _",
  "<_ *~>",
  "<*~ _>",
  "(_ *~)",
  `"_ *~"`,
  "*_ ~",
  "*_~",
  "*x, _ ~",
]

test "a word's period prints the same on either side of its closing star" (
  parts: [FieldWithItalicWord; 3],
) {
  var inside = "", outside = ""
  for at, part in parts {
    typed = separators[part.separator] + word_places[part.place].replace("_", typed_field(at))
    inside += typed.replace("~", "{italic_words[part.word]}.*")
    outside += typed.replace("~", "{italic_words[part.word]}*.")
  }

  for values in omissions {
    expect filled(outside + `, {pages}.`, values) == filled(inside + `, {pages}.`, values)
  }

  // So it does where it ends the pattern, and a remark or another citation follows.
  unended = [inside, outside].map(text => pattern_reader.parse_unended(text, placeholders))
  values = by_placeholder(digits)
  expect render(unended[0], values).plain() == render(unended[1], values).plain()
  expect pattern_reader.ends_in_period(inside) == pattern_reader.ends_in_period(outside)
}

test "a period after the closing star is upright, and an ellipsis there is a separator" {
  expect line(`{title}, *{pages} et seq*., {issue}`, digits).spans == [
    Span { text: "1, ", is_italic: false },
    Span { text: "4 et seq", is_italic: true },
    Span { text: "., 3", is_italic: false },
  ]
  expect filled(`*see*... {pages}.`, digits) == "see... 4."
  expect filled(`*see*... {pages}.`, ["", "", "", ""]) == "see."
}

test "a period after the closing star still ends the pattern, once" {
  text = each(`{title}, *{pages} et seq*.`, `{title}, <{pages} *et seq*.>.`)
  expect filled(text, digits) == "1, 4 et seq."
  expect filled(text, ["1", "", "", ""]) == "1."
}

type PeriodPlace = Int where 0 <= it < period_places.size

// The period in each of these belongs to the field, or to what's printed with it.
const period_places = [
  "_", "_.", "<_.>", "(_.)", "*_*.", "*_.*", "<_+.>", "<_ *ff*.>", "(_ *ff*.)", "<_ [sic].>",
]

test "a pattern prints as if an omitted field and its period had never been in it" (
  choices: [PeriodPlace; 3],
) {
  for stop in [", ", "; ", ": "] {
    for values in omissions {
      var whole = "<x>", without = "<x>"
      for at, choice in choices {
        // The separator before an omitted field gives way to the one after it, and so does a period
        // there that isn't a word's.
        gives_way = values[at] != "" and at < 2 and values[at + 1] == ""
        var kept = "{period_places[choice]}"
        if gives_way and not kept.contains("ff") { kept = kept.replace(".", "") }
        field = typed_field(at)
        whole += stop + period_places[choice].replace("_", field)
        if values[at] != "" { without += stop + kept.replace("_", field) }
      }

      expect filled("{whole}{stop}<y>.", values) == filled("{without}{stop}<y>.", values)
    }
  }
}
