import ./pattern_helpers { filled }

test "a quote that has no partner is printed as it's typed" {
  title = each(
    `12" and 16" Mains`,
    `A 12"x16" Sign`,
    `Width 12"`,
    `"Waters`,
    "Waters”",
    "”a“",
    `"`,
    "States’",
  )
  expect filled(`"{title}," {volume}`, [title, "61", "", ""]) == "“{title},” 61"
}

test "straight quotes pair up even with no spaces around them" {
  expect filled(`"{title}."`, [`关于"水"的`, "", "", ""]) == "“关于‘水’的.”"
}

// A part of a title, and what joins it to the part before.
data QuotedPhrase { joiner: Joiner, words: Words, quotes: TypedQuotes? }

type Joiner = Int where 0 <= it < joiners.size
const joiners = [" ", ", ", ": ", "—", "/", " and "]

type Words = Int where 0 <= it < phrases.size
const phrases = ["Waters", "Nation's Waters", `the 12" Main`, "Route 66", "§ 4 (b)", "the ‘Act’"]

type TypedQuotes = Int where 0 <= it < typed_quotes.size
const typed_quotes = [`"_"`, "“_”", `“_"`, `"_”`, `("_")`, "“On “_” Now”"]

test "a field's pairs of double quotes are single inside a pattern's, and nowhere else" (
  parts: [QuotedPhrase; 3],
) {
  var typed = "", nested = ""
  for at, part in parts {
    joiner = if at == 0 { "" } else { joiners[part.joiner] }
    double = if part.quotes is some(choice) { typed_quotes[choice] } else { "_" }
    single = double.replace(`"_`, "‘_").replace("“", "‘").replace(`"`, "’").replace("”", "’")
    typed += joiner + double.replace("_", phrases[part.words])
    nested += joiner + single.replace("_", phrases[part.words])
  }

  ends_in_pair = nested.ends_with("’") and not typed.ends_with("’")
  (inside, closer) = if ends_in_pair { (nested.trim_suffix("’"), "’") } else { (nested[..], "") }
  values = [typed[..], "61", "", ""]
  expect filled(`"{title}," {volume}`, values) == "“{inside},{closer}” 61"
  expect filled(`"*{title}*," {pages}.`, values) == "“{inside}.{closer}”"
  expect filled(`"{title}, {volume}"`, values) == "“{inside},{closer} 61”"
  expect filled(`"{title}: {volume}"`, values) == "“{nested}: 61”"
  expect filled(`"{title}", {volume}`, values) == "“{nested}”, 61"
  expect filled(`"({title})," {volume}`, values) == "“({nested}),” 61"
  expect filled(`"{volume}," {title}.`, values) == "“61,” {typed}."
  expect filled(`'{title},' {volume}`, values) == "‘{typed},’ 61"
}
