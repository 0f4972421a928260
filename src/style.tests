import ./layout

fn refusal(slot: Slot, text: Str) -> Text {
  var style = Style.standard()
  style.set(slot, text) catch bad {
    expect style == Style.standard()
    return bad.message
  }

  expect style.text_of(slot) == text
  ""
}

test "a pattern can use only the fields of its own type" {
  expect refusal(:named(:hearing, :short), `{witness}, {pages}`) == ""
  expect refusal(:named(:bill, :short), `{witness}, {pages}`).contains(`no {witness}`)
  expect refusal(:named(:bill, :bibliography), `{number}, {pages}`).contains(`no {pages}`)
}

test "a note's pattern has to name its source and give its pages" {
  expect refusal(:named(:bill, :short), `{number}.`).contains(`needs {pages}`)
  expect refusal(:named(:bill, :full), each("", `{pages}.`)).contains("at least one")
  expect refusal(:repeated, "Id.").contains(`needs {pages}`)
  expect refusal(:repeated, "") == ""
}

test "the standard patterns are ones that the proof about stray punctuation covers" {
  parsed = Style.standard()
    .pattern_of(each(slots.filter(slot => slot is not :signal(_))), is_unended: each(false, true))
  claim layout.is_clean_pattern(parsed)
}

test "a wording that would print nothing is refused" {
  expect refusal(:signal(each(Signal.all)), each("", " ", "**", "* *", "\u{a0}\u{200b}\n"))
    .contains("blank")
}

test "each pattern says for itself whether it ends in a period" {
  var style = Style.standard()
  style.set(:repeated, `Ibid., {pages}`)
  expect not style.ends_in_period(:repeated) and style.ends_in_period(:named(:bill, :short))
}
