import ./pattern_helpers {
  Separator, by_placeholder, digits, filled, line, omissions, placeholders, separators, typed_field,
}
import ./pattern_reader
import ./typeset { Span, render }

test last_period {
  `{pages}?`               => :missing
  `{pages}, see...`        => :ellipsis
  `"{title}."`             => :on_its_own
  `<{pages} Anm.>.`        => :on_its_own
  `{pages}, *supra*.`      => :after_plain_word
  `({pages}, supra.)`      => :after_plain_word
  `{pages} *et seq.*`      => :of_abbreviation
  `{pages}, Congress.gov.` => :of_abbreviation
  `({year} ed.)`           => :of_bracketed_abbreviation
}

test "a period after the closing star is upright, and an ellipsis there is a separator" {
  expect line(`{title}, *{pages} et seq*., {issue}`, digits).spans == [
    Span { text: "1, ", is_italic: false },
    Span { text: "4 et seq", is_italic: true },
    Span { text: "., 3", is_italic: false },
  ]
  expect filled(`*see*... {pages}.`, digits) == "see... 4."
  expect filled(`*see*... {pages}.`, ["", "", "", ""]) == "see."
}

test "a period after the closing star still ends the pattern, once" {
  text = each(`{title}, *{pages} et seq*.`, `{title}, <{pages} *et seq*.>.`)
  expect filled(text, digits) == "1, 4 et seq."
  expect filled(text, ["1", "", "", ""]) == "1."
}

// The word has a period, which is typed on one side of its closing star and then on the other.
data FieldWithItalicWord { separator: Separator, word: ItalicWord, place: WordPlace }

type ItalicWord = Int where 0 <= it < italic_words.size
const italic_words = ["et seq", "Sess", "ff", "U.S.C", "Anm", "supra"]

type WordPlace = Int where 0 <= it < word_places.size

// The _ stands for the field, and the ~ for the word with its closing star and its period.
const word_places = [
  "_",
  "_ *~",
  "*~ _",
  "<_ *~>",
  "<*~ _>",
  "(_ *~)",
  `"_ *~"`,
  "*_ ~",
  "*_~",
  "*x, _ ~",
]

test "a word's period prints the same on either side of its closing star" (
  parts: [FieldWithItalicWord; 3],
) {
  var inside = "", outside = ""
  for at, part in parts {
    typed = separators[part.separator] + word_places[part.place].replace("_", typed_field(at))
    inside += typed.replace("~", "{italic_words[part.word]}.*")
    outside += typed.replace("~", "{italic_words[part.word]}*.")
  }

  for values in omissions {
    expect filled(outside + `, {pages}.`, values) == filled(inside + `, {pages}.`, values)
  }

  // So it does where it ends the pattern, and a remark or another citation follows.
  unended = [inside, outside].map(text => pattern_reader.parse_unended(text, placeholders))
  values = by_placeholder(digits)
  expect render(unended[0], values).plain() == render(unended[1], values).plain()
  expect pattern_reader.ends_in_period(inside) == pattern_reader.ends_in_period(outside)
}

type PeriodPlace = Int where 0 <= it < period_places.size

// The period in each of these belongs to the field, or to what's printed with it.
const period_places = [
  "_", "_.", "<_.>", "(_.)", "*_*.", "*_.*", "<_+.>", "<_ *ff*.>", "(_ *ff*.)", "<_ [sic].>",
]

test "a pattern prints as if an omitted field and its period had never been in it" (
  choices: [PeriodPlace; 3],
) {
  for stop in [", ", "; ", ": "] {
    for values in omissions {
      var whole = "<x>", without = "<x>"
      for at, choice in choices {
        // The separator before an omitted field gives way to the one after it, and so does a period
        // there that isn't a word's.
        gives_way = values[at] != "" and at < 2 and values[at + 1] == ""
        var kept = "{period_places[choice]}"
        if gives_way and not kept.contains("ff") { kept = kept.replace(".", "") }
        field = typed_field(at)
        whole += stop + period_places[choice].replace("_", field)
        if values[at] != "" { without += stop + kept.replace("_", field) }
      }

      expect filled("{whole}{stop}<y>.", values) == filled("{without}{stop}<y>.", values)
    }
  }
}
