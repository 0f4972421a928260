import ./pattern_helpers {
  Separator, TypedMarks, by_placeholder, filled, line, placeholders, separators, typed_field,
}
import ./pattern_reader

test "a period is never doubled" {
  expect filled(`{title}. {volume}.`, ["118th Cong.", "n.d.", "", ""]) == "118th Cong. n.d."
  expect filled(`"{title}".`, ["Who Pays?", "", "", ""]) == "“Who Pays?”"
  expect filled(`*Ibid.*, {pages}.`, ["", "", "", ""]) == "Ibid."
  expect filled(`*Ibid.*, {pages}.`, ["", "", "", "14"]) == "Ibid., 14."
}

test "a comma stays outside the quotes or the italics if the pattern has it there" {
  expect filled(`'{title}', {pages}.`, ["Water", "", "", "14"]) == "‘Water’, 14."
  expect line(`*{title}*, {pages}.`, ["Water", "", "", "14"]).spans
    == [Span { text: "Water", is_italic: true }, Span { text: ", 14.", is_italic: false }]
}

test "a comma or a period stays inside quotes that have a label, or that are in a group" {
  expect filled(`in "{title}," {pages}.`, ["Water", "", "", "14"]) == "in “Water,” 14."
  expect filled(`*"{title}," {volume}*.`, ["Water", "", "", ""]) == "“Water.”"
}

test "an omitted field never leaves a comma inside parentheses or brackets" {
  expect filled(`({title}.) {volume}, {pages}.`, ["Water", "61", "", "14"]) == "(Water.) 61, 14."
  expect filled(`({title}.) {volume}, {pages}.`, ["Water", "", "", "14"]) == "(Water), 14."
  expect filled(`["{title}."] {volume}, {pages}.`, ["Water", "", "", "14"]) == "[“Water”], 14."
}

test "an ellipsis loses only the period that would be doubled" {
  expect filled(`{title}... {pages}`, [each("Inc", "Inc."), "", "", "14"]) == "Inc... 14"
}

test "italics within italics are upright" {
  expect line(`*{title} (*{volume}*)*`, ["Water", "61", "", ""]).spans.map(span => span.is_italic)
    == [true, false, true]
}

// A field whose comma or period has to be printed once, and on the right side of its marks. The
// marks `tuck` if the punctuation that follows is typed inside them.
data PunctuatedField {
  separator: Separator,
  marks: TypedMarks,
  tucks: Bool,
  has_label: Bool,
  value: PunctuatedValue?,
}

type PunctuatedValue = Int where 0 <= it < punctuated_values.size
const punctuated_values = ["x", "x.", "x?", "x!", "“x?”", "x (x.)"]
const sentences = ["x.", "x?", "x!", "“x?”"]

// The separator after a field, which is the pattern's ending for the last.
fn following(parts: [PunctuatedField], at: Int, ending: Str) -> Str {
  if at + 1 < parts.size { separators[parts[at + 1].separator] } else { ending }
}

// Returns the part of that separator that's typed inside the field's marks, and then the rest.
fn split_following(parts: [PunctuatedField], at: Int, ending: Str) -> (Str, Str) {
  separator = following(parts, at, ending)
  size = if parts[at].tucks { separator.cut(' ').0.size } else { 0 }
  (separator[..size], separator[size..])
}

fn typed_pattern(parts: [PunctuatedField], ending: Str) -> Text {
  var text = ""
  for at, part in parts {
    (inside, outside) = split_following(parts, at, ending)
    if part.has_label { text += "in " }
    text += "{part.marks.opener}{typed_field(at)}{inside}{part.marks.closer}{outside}"
  }

  text
}

// Of the separators between two fields that are given, the last with punctuation is kept, but
// there's only a space before a parenthesis.
fn kept_separator(parts: [PunctuatedField], at: Int, next: Int) -> Str {
  own = separators[parts[next].separator]
  if parts[next].marks is :parentheses and not parts[next].has_label { return own }
  last = parts[at + 1..next + 1].last_where(part => separators[part.separator] != " ")
  if last is some(part) { separators[part.separator] } else { own }
}

// What README.md says that the pattern prints, worked out a field at a time.
fn expected_text(parts: [PunctuatedField], typed_ending: Str, ending: Str) -> Text {
  var text = ""
  for at, part in parts {
    value = punctuated_values[part.value else continue]
    marks = part.marks
    next = parts[at + 1..].find_where(later => later.value is not none)
    separator = if next is some(skipped) {
      kept_separator(parts, at, at + 1 + skipped)
    } else {
      ending
    }

    is_inside = split_following(parts, at, typed_ending).0 != ""
      and (separator.starts_with(".") or (separator.starts_with(",") and marks != :parentheses))
    is_doubled =
      separator.starts_with(".") and sentences.has(value) and (is_inside or marks != :parentheses)
    if part.has_label { text += "in " }
    (shown, closer) = if marks is :double_quotes and value == "“x?”" {
      ("‘x?", "’”")
    } else {
      (value, marks.printed_closer)
    }

    text += "{marks.printed_opener}{shown}"
    if not is_inside { text += closer }
    if not is_doubled { text += separator.first_bytes(1) }
    if is_inside { text += closer }
    text += separator[separator.first_bytes(1).size..]
  }

  text
}

fn check_punctuation(parts: [PunctuatedField]) {
  var values = ["", "", "", ""]
  for at, part in parts {
    if part.value is some(choice) { values[at] = punctuated_values[choice] }
  }

  expect filled(typed_pattern(parts, "."), values) == expected_text(parts, ".", ".")

  // Unended, it prints as if it had no ending.
  unended = pattern_reader.parse_unended(typed_pattern(parts, "."), placeholders)
  expect render(unended, by_placeholder(values)).plain() == expected_text(parts, ".", "")

  // Marks that aren't printed make no difference, and parentheses hold all but the final period.
  bare = typed_pattern(parts, "")
  expect filled("<{bare}>.", values) == expected_text(parts, "", ".")
  inner = expected_text(parts, "", "")
  expect filled("({bare}).", values) == if inner == "" { "" } else { "({inner})." }
}

test "each stop prints once, on the right side of its marks, whatever the values end in" (
  parts: [PunctuatedField; 4],
) {
  check_punctuation(parts)
}

test "so does the stop after any one field, whichever separator an omitted field leaves there" {
  (marks, tucks, has_label) = (each(TypedMarks.all), each(false, true), each(false, true))
  for value in 0..punctuated_values.size {
    for own in 0..separators.size {
      first = PunctuatedField { separator: 0, marks, tucks, has_label, value }
      omitted = PunctuatedField {
        separator: own,
        marks: :bare,
        tucks: false,
        has_label: false,
        value: none,
      }

      check_punctuation([first, omitted])
      for inherited in 0..separators.size {
        check_punctuation([
          first,
          omitted,
          PunctuatedField { ..omitted, separator: inherited, value: 0 },
        ])
      }
    }
  }
}
