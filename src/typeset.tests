import ./pattern { Placeholder }

const placeholders: List<Placeholder> = [:field(:title), :field(:volume), :field(:issue), :pages]

// `values` are the title, the volume, the issue and the pages.
fn line(text: Str, values: [Str; 4]) -> Line {
  render(
    pattern.parse(text, placeholders),
    Map.of([0, 1, 2, 3], at => (placeholders[at], "{values[at]}")),
  )
}

fn filled(text: Str, values: [Str; 4]) -> Text { line(text, values).plain() }

test "an omitted field takes its punctuation, its marks and its label with it" {
  text = `"{title}," {volume} (no. {issue}): at {pages}.`
  expect filled(text, ["Water", "61", "2", "14"]) == "“Water,” 61 (no. 2): at 14."
  expect filled(text, ["", "61", "2", "14"]) == "61 (no. 2): at 14."
  expect filled(text, ["Water", "", "2", ""]) == "“Water” (no. 2)."
  expect filled(text, ["Water", "61", "", ""]) == "“Water,” 61."
  expect filled(text, ["Water", "", "", ""]) == "“Water.”"
  expect filled(text, ["", "", "", ""]) == ""
}

test "the fields that remain stay apart" {
  expect filled(`{title}, {volume} {issue}`, ["Water", "", "2", ""]) == "Water, 2"
  expect filled(`{title} {volume}:{issue}`, ["Water", "", "2", ""]) == "Water 2"
  expect filled(`{volume}:{issue} {pages}`, ["", "61", "", "14"]) == "61 14"
  expect filled(`{title} ({volume}, {issue}; {pages})`, ["Water", "", "2", ""]) == "Water (2)"
}

test "a period is never doubled" {
  expect filled(`{title}. {volume}.`, ["118th Cong.", "n.d.", "", ""]) == "118th Cong. n.d."
  expect filled(`"{title}".`, ["Who Pays?", "", "", ""]) == "“Who Pays?”"
  expect filled(`*Ibid.*, {pages}.`, ["", "", "", ""]) == "Ibid."
  expect filled(`*Ibid.*, {pages}.`, ["", "", "", "14"]) == "Ibid., 14."
}

test "a comma stays outside the quotes or the italics if the pattern has it there" {
  expect filled(`'{title}', {pages}.`, ["Water", "", "", "14"]) == "‘Water’, 14."
  expect line(`*{title}*, {pages}.`, ["Water", "", "", "14"]).spans
    == [Span { text: "Water", is_italic: true }, Span { text: ", 14.", is_italic: false }]
}

test "a value is never read as a pattern" {
  expect filled(`{title}.`, [`*{pages}* (<a>`, "", "", "14"]) == `*{pages}* (<a>.`
}

type Choice = Int where 0 <= it < 6
data Part { separator: Choice, wrapping: Choice, is_given: Bool }

const separators = [", ", ". ", "; ", ": ", " ", " — "]
const wrappings = ["_", "(_)", "\"_\"", "*_*", "[no _]", "no _"]

test "no pattern leaves stray punctuation, or loses a value" (parts: [Part; 4], outer: Choice) {
  var text = "", values = ["", "", "", ""]
  for at, part in parts {
    if at > 0 { text += separators[part.separator] }
    text += wrappings[part.wrapping].replace("_", "\{{placeholders[at].word()}}")
    if part.is_given { values[at] = "x" }
  }

  // Fold each well-formed part of the result back into an x. Anything that's left is stray.
  var rest = filled(wrappings[outer].replace("_", "<{text}>") + ".", values)
  expect rest.count("x") == parts.count(part => part.is_given)
  for _ in 0..6 {
    for whole in ["no x", "(x)", "[x]", "“x”"] { rest = rest.replace(whole, "x") }
    for separator in separators { rest = rest.replace("x{separator}x", "x") }
  }

  expect rest == if parts.any(part => part.is_given) { "x." } else { "" }
}
