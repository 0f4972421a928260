import ./pattern_helpers {
  Separator, TypedMarks, digits, filled, omissions, separators, typed_field,
}

const allowed: List<Placeholder> = [:field(:title), :field(:issue), :pages]

// Shows how a pattern was read, with each separator between bars and a ^ for a group that tucks.
fn outline(text: Str) -> Text {
  pattern = parse(text, allowed)
  "{outline_items(pattern.items)} ends |{pattern.ending}|"
}

fn outline_items(items: [Item]) -> Text {
  var shown = ""
  for index, item in items {
    if index > 0 { shown += "|{item.separator}|" }
    match item.piece {
      :words(words) => shown += words
      :placeholder(placeholder) => shown += placeholder.word().upper_ascii()
      :group(group) => {
        tuck = if group.tucks { "^" } else { "" }
        shown += "{group.marks.opener}{outline_items(group.items)}{tuck}{group.marks.closer}"
      }
    }
  }

  shown
}

test "punctuation is read as separators, paired marks and an ending" {
  expect outline(`*{title}* ({issue}): {pages}.`) == "*TITLE*| |(ISSUE)|: |PAGES ends |.|"
  expect outline("") == " ends ||"
}

test "punctuation before a closing quote is the separator that follows it" {
  expect outline(`"{title}," {pages}`) == "“TITLE^”|, |PAGES ends ||"
  expect outline(`'{title}', {pages}`) == "‘TITLE’|, |PAGES ends ||"
}

test "words go with the next field of their clause, or else with the one before" {
  expect outline(`{title}, Gov't no. {issue}`) == "TITLE|, |<Gov't| |no.| |ISSUE> ends ||"
  expect outline(`{title}, {issue} ed.`) == "TITLE|, |<ISSUE| |ed.> ends |.|"
  expect outline(`Ibid., § {pages}.`) == "Ibid.|, |<§| |PAGES> ends |.|"
  expect outline(`<Id.> at {pages}.`) == "<Id.>| |<at| |PAGES> ends |.|"
  expect outline(`{title}<, {pages}>.`) == "TITLE|, |<PAGES> ends |.|"
}

test "mistakes are named" {
  expect outline(`{witness}`) fails Mistake.unknown_field("witness")
  expect outline(`{title`) fails Mistake.unclosed('{')
  expect outline(`({title}`) fails Mistake.unclosed('(')
  expect outline(`({title}]`) fails Mistake.unexpected(']')
  expect outline(`「{title}」`) fails Mistake.unexpected('「')
  expect outline("(".repeat(100_000)) fails Mistake.too_deep
}

test "any text is either read or refused" (text: Text) {
  _ = parse(text, allowed) catch _ { return }
}

const fragments = [`{title}`, `{pages}`, "ff", "x", ".", ".", " ", ";", "—", "†", "'", "’"]
const pairs = ["_", "_.", "*_*", "<_>", "(_)", `"_"`, "'_'", "‘_.’", "<_.>", "<_>."]

test "any pattern that can be read can be read unended, with the same fields" (
  parts: [(u8, u8, u8); 3],
) {
  var text = ""
  for (one, other, pair) in parts {
    inside = fragments[one % fragments.size] + fragments[other % fragments.size]
    text += pairs[pair % pairs.size].replace("_", inside)
    whole = parse(text, allowed) catch _ { continue }
    expect fields_in(parse_unended(text, allowed).items) == fields_in(whole.items)
  }
}

test ends_in_period {
  `{title}, {pages}. `         => true
  `{pages}, "{title}."`        => true
  `{title} ({pages}.)`         => true
  `{title}, {pages}ff.`        => true
  `{title}, {pages} *et seq.*` => true
  `{title}, {pages}, *supra.*` => true
  `{title} ({pages}, supra.)`  => true
  `{title} ({issue} ed.).`     => true
  `{title} ({issue} ed.)`      => false
  `{title} [{issue} U.S.C.]`   => false
  `{title}. {pages}`           => false
  `{title}, {pages};`          => false
  `{title}, {pages}?`          => false
  `{title}, {pages}...`        => false
  ""                           => false
}

test "a space counts once, on whichever side of a mark it's typed" {
  text = each(`*{title}, *{pages}.`, `<{title}, >{pages}.`, `{title}, < {pages}>.`)
  expect filled(text, ["Water", "", "", "14"]) == "Water, 14."
  expect filled(text, ["Water", "", "", ""]) == "Water."
  expect filled(`"{title}, "{pages}.`, ["Water", "", "", "14"]) == "“Water,” 14."
}

test "a space that only pads a pair of marks is dropped" {
  expect filled(`< {title} >, « {volume} »: * {pages}. *`, ["Water", "61", "", "14"])
    == "Water, «61»: 14."
}

// A place in a text, counted round and round.
type Offset = Int where 0 <= it < 32

test "a pattern prints as it's typed, wherever its unprinted marks are put" (
  between: [Separator; 3],
  offsets: [Offset; 4],
  has_italics_inside: Bool,
) {
  var text = "1"
  for at, choice in between { text += separators[choice] + digits[at + 1] }
  text += "."

  // One pair of marks is inside the other, and each has a field in it.
  chars = text.char_list()
  places = offsets.map(offset => offset % (chars.size + 1)).sorted()
  if not chars[places[1]..places[2]].any(char => char.is_digit()) { return }
  marks = if has_italics_inside { ["<", "*", "*", ">"] } else { ["*", "<", ">", "*"] }

  var pieces = chars.map(char => "{char}")
  for at in reverse 0..4 { pieces.insert(places[at], marks[at]) }
  var typed = pieces.join("")
  for at, digit in digits { typed = typed.replace(digit, typed_field(at)) }
  expect filled(typed, digits) == text
}

test "words aren't omitted with a field in another clause" {
  stop = each(",", ".", ";")
  expect filled("\{title}{stop} Hearing, \{pages}", ["", "", "", ""]) == "Hearing"
}

test "a label such as § is omitted with its field" {
  label = each("§", "¶", "#", "№", "©")
  text = "\{title}, {label}\{issue} \{pages}."
  expect filled(text, ["Water", "", "2", "14"]) == "Water, {label}2 14."
  expect filled(text, ["Water", "", "", "14"]) == "Water, 14."
  expect filled(text, ["", "", "2", ""]) == "{label}2."
}

test "a sign or a word that touches just one field comes and goes with it" {
  (with_pages, without) = (["Water", "61", "", "14"], ["Water", "61", "", ""])
  expect filled(`{title}, {pages}+.`, without) == "Water."
  expect filled(`{title}, {pages}+, {issue}.`, with_pages) == "Water, 14+."
  expect filled(`{title}, @{pages} {volume}.`, without) == "Water, 61."
  expect filled(`{title}, {pages}ff. ({volume}).`, without) == "Water (61)."
  expect filled(`†{title} ({pages}–).`, with_pages) == "†Water (14–)."
}

test "a sign between two fields is a separator, and so is a dash that has a field after it" {
  between = each("+", " + ", " & ", "/", "| ", "— ", " —", ".—")
  text = each("\{title}{between}\{pages}.", "*\{title}*<{between}\{pages}>.")
  expect filled(text, ["Water", "", "", "14"]) == "Water{between}14."
  expect filled(text, ["Water", "", "", ""]) == "Water."
  expect filled(text, ["", "", "", "14"]) == "14."
}

// A field with whatever is typed right up against it.
data FieldWithAttachments {
  prefix: Prefix,
  suffix: Suffix,
  marks: TypedMarks,
  separator: Separator,
}

type Prefix = Int where 0 <= it < prefixes.size
const prefixes = ["", "§", "@", "$", "†~", "p."]

type Suffix = Int where 0 <= it < suffixes.size
const suffixes = ["", "+", "%", "°†", "ff", "th+"]

test "all that touches just one field is printed with it, and omitted with it" (
  parts: [FieldWithAttachments; 4],
) {
  var text = ""
  for at, part in parts {
    if at > 0 { text += separators[part.separator] }
    field = "{prefixes[part.prefix]}{typed_field(at)}{suffixes[part.suffix]}"
    text += "{part.marks.opener}{field}{part.marks.closer}"
  }

  for values in omissions {
    var rest = filled("{text}.", values)
    for at, part in parts {
      if values[at] == "" { continue }
      adorned = "{prefixes[part.prefix]}{values[at]}{suffixes[part.suffix]}"
      expect rest.contains(adorned)
      rest = rest.replace(adorned, "")
    }

    expect rest.chars.all(char => " ,.;:—“”‘’()".contains("{char}"))
  }
}

test "a sign in angle brackets stays while any of their fields does" {
  (with_pages, without) = (["Water", "61", "", "14"], ["Water", "61", "", ""])
  expect filled(each(`<{pages} †>, {issue}.`, `<{pages} †> {issue}.`), with_pages) == "14 †."
  expect filled(`{issue}, <† {pages}>.`, with_pages) == "† 14."
  expect filled(`{title}, <† {pages}> {volume}.`, without) == "Water, 61."
  expect filled(`{title}, <{volume}, {pages} †>.`, without) == "Water, 61 †."
  expect filled(`{title}, <† {pages}, {volume}>.`, without) == "Water, † 61."
  expect filled(`<{title} {pages} —> {volume}.`, without) == "Water — 61."
  expect filled(`<{title}, {pages}?>`, without) == "Water?"
}

test "a sign that joins angle brackets to their neighbor is omitted with either" {
  opening = each(`{title} <& {pages}> {volume}.`, `{title}< ◆ {pages}> {volume}.`)
  expect filled(opening, ["", "", "", "14"]) == "14."
  expect filled(opening, ["Water", "61", "", ""]) == "Water 61."

  closing = each(`{title}, <{pages} —> {volume}.`, `{title}, <{pages} ◆ >{volume}.`)
  expect filled(closing, ["", "", "", "14"]) == "14."
  expect filled(closing, ["Water", "61", "", ""]) == "Water, 61."
  expect filled(`<{pages} —> <† {volume}>.`, ["", "", "", "14"]) == "14."
}

test "a sign beside angle brackets isn't omitted with them" {
  text = each(
    `{title} — <& {pages}> {volume}.`,
    `{title} — *<& {pages}>* {volume}.`,
    `{title} <{pages} &> — {volume}.`,
  )
  expect filled(text, ["Water", "61", "", ""]) == "Water — 61."
}

test "angle brackets that hold no field stay" {
  kept = each("Id", "†", "Id †", "† Id")
  text = "\{title}, <{kept}> \{pages}."
  expect filled(text, ["Water", "", "", "14"]) == "Water, {kept} 14."
  expect filled(text, ["Water", "", "", ""]) == "Water, {kept}."
}

test "angle brackets mend each pattern that README.md gives as a limit" {
  (loose, left, mended, right) = each(
    (`{title}, {pages} †.`, "Water †.", `{title}, <{pages} †>.`, "Water."),
    (`{title}, *§* {pages}`, "Water, §", `{title}, <*§* {pages}>`, "Water"),
    (`{issue} Sess. ({volume})`, "Sess. (61)", `<{issue} Sess.> ({volume})`, "(61)"),
  )
  expect filled(loose, ["Water", "61", "", ""]) == left
  expect filled(mended, ["Water", "61", "", ""]) == right
}

// A field in angle brackets with a word or a sign.
data BracketedField { separator: SignlessSeparator, sign: Sign, bracketing: Bracketing }

type Sign = Int where 0 <= it < signs.size
const signs = ["†", "‡‡", "+", "$", "%", "→", "&", "—", "/", "|", "•", "…", "?", "† —", "§", "ff"]

type SignlessSeparator = Int where 0 <= it < signless_separators.size
const signless_separators = [", ", ". ", "; ", ": ", " ", " "]

type Bracketing = Int where 0 <= it < bracketings.size

// The _ stands for the field, and the ~ for the sign.
const bracketings = [
  "<_>", "<_ ~>", "<~ _>", "<_~>", "<~_>", "<~ _ ~>", "<_, ~>", "<~, _>", "<(_) ~>", "<*_ ~*>",
  "*<~ _>*", "<<_ ~> ~>", "<~ <~ _>>", "<no _ ~>",
]

test "all that's in angle brackets is printed with their field, and omitted with it" (
  parts: [BracketedField; 4],
) {
  var text = "", whole = ""
  for at, part in parts {
    typed = bracketings[part.bracketing].replace("~", signs[part.sign])
    separator = if at == 0 { "x, " } else { signless_separators[part.separator] }
    text += separator + typed.replace("_", typed_field(at))
    whole += separator + typed.replace("_", digits[at])
  }

  // A period isn't printed after a question mark that ends a word.
  for unprinted in ["<", ">", "*"] { whole = whole.replace(unprinted, "") }
  expect filled("{text}.", digits).replace("?.", "?") == "{whole}.".replace("?.", "?")

  for values in omissions {
    var kept = ""
    for at, part in parts {
      if values[at] != "" {
        kept += bracketings[part.bracketing].replace("~", signs[part.sign])
      }
    }

    shown = filled("{text}.", values)
    for char in signs.join("").replace(" ", "").chars {
      expect shown.count("{char}") <= kept.count("{char}")
    }

    expect ["  ", " ,", " .", " ;", " :", ",."].filter(stray => shown.contains(stray)) == []
  }
}
