const allowed: List<Placeholder> = [:field(:title), :field(:issue), :pages]

// Shows how a pattern was read, with each separator between bars and a ^ for a group that tucks.
fn outline(text: Str) -> Text {
  pattern = parse(text, allowed)
  "{outline_items(pattern.items)} ends |{pattern.ending}|"
}

fn outline_items(items: [Item]) -> Text {
  var shown = ""
  for index, item in items {
    if index > 0 { shown += "|{item.separator}|" }
    match item.piece {
      :words(words) => shown += words
      :placeholder(placeholder) => shown += placeholder.word().upper_ascii()
      :group(group) => {
        tuck = if group.tucks { "^" } else { "" }
        shown += "{group.marks.opener}{outline_items(group.items)}{tuck}{group.marks.closer}"
      }
    }
  }

  shown
}

test "punctuation is read as separators, paired marks and an ending" {
  expect outline(`*{title}* ({issue}): {pages}.`) == "*TITLE*| |(ISSUE)|: |PAGES ends |.|"
  expect outline("") == " ends ||"
}

test "punctuation before a closing quote is the separator that follows it" {
  expect outline(`"{title}," {pages}`) == "“TITLE^”|, |PAGES ends ||"
  expect outline(`'{title}', {pages}`) == "‘TITLE’|, |PAGES ends ||"
}

test "words go with the next field of their clause, or else with the one before" {
  expect outline(`{title}, Gov't no. {issue}`) == "TITLE|, |<Gov't| |no.| |ISSUE> ends ||"
  expect outline(`{title}, {issue} ed.`) == "TITLE|, |<ISSUE| |ed.> ends |.|"
  expect outline(`Ibid., § {pages}.`) == "Ibid.|, |<§| |PAGES> ends |.|"
  expect outline(`<Id.> at {pages}.`) == "<Id.>| |<at| |PAGES> ends |.|"
  expect outline(`{title}<, {pages}>.`) == "TITLE|, |<PAGES> ends |.|"
}

test "mistakes are named" {
  expect outline(`{witness}`) fails Mistake.unknown_field("witness")
  expect outline(`{title`) fails Mistake.unclosed('{')
  expect outline(`({title}`) fails Mistake.unclosed('(')
  expect outline(`({title}]`) fails Mistake.unexpected(']')
  expect outline(`「{title}」`) fails Mistake.unexpected('「')
  expect outline("(".repeat(100_000)) fails Mistake.too_deep
}

test "any text is either read or refused" (text: Text) {
  _ = parse(text, allowed) catch _ { return }
}

const fragments = [`{title}`, `{pages}`, "ff", "x", ".", ".", " ", ";", "—", "†", "'", "’"]
const pairs = ["_", "_.", "*_*", "<_>", "(_)", `"_"`, "'_'", "‘_.’", "<_.>", "<_>."]

test "any pattern that can be read can be read unended, with the same fields" (
  parts: [(u8, u8, u8); 3],
) {
  var text = ""
  for (one, other, pair) in parts {
    inside = fragments[one % fragments.size] + fragments[other % fragments.size]
    text += pairs[pair % pairs.size].replace("_", inside)
    whole = parse(text, allowed) catch _ { continue }
    expect fields_in(parse_unended(text, allowed).items) == fields_in(whole.items)
  }
}

test ends_in_period {
  `{title}, {pages}. `         => true
  `{pages}, "{title}."`        => true
  `{title} ({pages}.)`         => true
  `{title}, {pages}ff.`        => true
  `{title}, {pages} *et seq.*` => true
  `{title}, {pages}, *supra.*` => true
  `{title} ({pages}, supra.)`  => true
  `{title} ({issue} ed.).`     => true
  `{title} ({issue} ed.)`      => false
  `{title} [{issue} U.S.C.]`   => false
  `{title}. {pages}`           => false
  `{title}, {pages};`          => false
  `{title}, {pages}?`          => false
  `{title}, {pages}...`        => false
  ""                           => false
}
