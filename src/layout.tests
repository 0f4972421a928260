import ./pattern_helpers { Separator, digits, filled, omissions, separators, typed_field }

test "an omitted field takes its punctuation, its marks and its label with it" {
  text = `"{title}," {volume} (no. {issue}): at {pages}.`
  expect filled(text, ["Water", "61", "2", "14"]) == "“Water,” 61 (no. 2): at 14."
  expect filled(text, ["", "61", "2", "14"]) == "61 (no. 2): at 14."
  expect filled(text, ["Water", "", "2", ""]) == "“Water” (no. 2)."
  expect filled(text, ["Water", "61", "", ""]) == "“Water,” 61."
  expect filled(text, ["Water", "", "", ""]) == "“Water.”"
  expect filled(text, ["", "", "", ""]) == ""
}

test "the fields that remain stay apart" {
  expect filled(`{title}, {volume} {issue}`, ["Water", "", "2", ""]) == "Water, 2"
  expect filled(`{title} {volume}:{issue}`, ["Water", "", "2", ""]) == "Water 2"
  expect filled(`{volume}:{issue} {pages}`, ["", "61", "", "14"]) == "61 14"
  expect filled(`{title} ({volume}, {issue}; {pages})`, ["Water", "", "2", ""]) == "Water (2)"
}

test "an omitted field doesn't let the fields beside it run together" {
  text = each(
    `{volume}({issue}){pages}`,
    `{volume}:{issue}{pages}`,
    `{volume}<({issue}) {pages}>`,
    `*{volume} ({issue})*{pages}`,
  )
  expect filled(text, ["", "61", "", "14"]) == "61 14"
}

test "a parenthesis needs no space in place of an omitted field" {
  expect filled(`{volume}[{issue}]({pages})`, ["", "61", "", "14"]) == "61(14)"
}

test "an omitted field's comma isn't left before a bracket" {
  expect filled(`{title}, {volume} [{issue}]`, ["Water", "", "2", ""]) == "Water [2]"
}

test "a value is never read as a pattern" {
  expect filled(`{title}.`, [`*{pages}* (<a>`, "", "", "14"]) == `*{pages}* (<a>.`
}

// A field in marks or with a label, which mustn't be left behind if it's omitted.
data OmissibleField { separator: Separator, wrapping: Wrapping, is_given: Bool }

type Wrapping = Int where 0 <= it < wrappings.size
const wrappings = ["_", "(_)", "\"_\"", "*_*", "[no _]", "no _"]

test "no pattern leaves stray punctuation, or loses a value" (
  parts: [OmissibleField; 4],
  outer: Wrapping,
) {
  var text = "", values = ["", "", "", ""]
  for at, part in parts {
    if at > 0 { text += separators[part.separator] }
    text += wrappings[part.wrapping].replace("_", typed_field(at))
    if part.is_given { values[at] = "x" }
  }

  // Fold each well-formed part of the result back into an x. Anything that's left is stray.
  var rest = filled(wrappings[outer].replace("_", "<{text}>") + ".", values)
  expect rest.count("x") == parts.count(part => part.is_given)
  for _ in 0..6 {
    for whole in ["no x", "(x)", "[x]", "“x”"] { rest = rest.replace(whole, "x") }
    for separator in separators { rest = rest.replace("x{separator}x", "x") }
  }

  expect rest == if parts.any(part => part.is_given) { "x." } else { "" }
}

// A field in a pattern that's short of spaces, so that often only its marks set it apart.
data TouchingField { separator: TightSeparator, wrapping: TightWrapping }

type TightSeparator = Int where 0 <= it < tight_separators.size
const tight_separators = ["", "", "", ":", " ", ", "]

type TightWrapping = Int where 0 <= it < tight_wrappings.size
const tight_wrappings = ["_", "(_)", "[_]", "\"_\"", "*_*", "no _"]

// The fields from `first` to `last` are put in angle brackets.
fn tight_pattern(parts: [TouchingField], first: Int, last: Int) -> Text {
  var text = ""
  for at, part in parts {
    if at > 0 { text += tight_separators[part.separator] }
    if at == first { text += "<" }
    text += tight_wrappings[part.wrapping].replace("_", typed_field(at))
    if at == last { text += ">" }
  }

  text
}

test "two fields touch only if they do when none is omitted" (parts: [TouchingField; 4]) {
  for (first, last) in [(0, 3), (0, 1), (0, 2), (1, 2), (1, 3), (2, 3)] {
    text = tight_pattern(parts, first, last)
    whole = filled(text, digits)
    for values in omissions {
      given = values.filter(value => value != "")
      for at in 1..given.size {
        pair = given[at - 1] + given[at]
        expect filled(text, values).contains(pair) == whole.contains(pair)
      }
    }
  }
}
