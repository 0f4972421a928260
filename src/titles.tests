test "a title is shortened to its first few words" {
  expect shorten("The Water Wars: A History") == "Water Wars"
  expect shorten("Rural Water Security Funding Act") == "Rural Water Security Funding Act"
  expect shorten("Water Rights in the West, Then and Now") == "Water Rights in the West"
  expect shorten("Who Pays? Water Rights after the Compact") == "Who Pays?"
  expect shorten("The") == "The" and shorten("") == ""
}

test "a title isn't cut inside a quotation or a parenthesis" {
  expect shorten("Defining “Waters of the United States” after Sackett")
    == "Defining “Waters of the United States”"
  expect shorten("Water (Part One: Rivers) Rules Explained Again") == "Water (Part One: Rivers)"
}

test "shortening a title leaves no mark unclosed or dangling" {
  expect shorten("Defining 'Waters of the United States' after Sackett")
    == "Defining 'Waters of the United States'"
  expect shorten("Das „Wasser ist ein Recht“ Gesetz von 2020") == "Das „Wasser ist ein Recht“"
  expect shorten("Water and Law -- A Review of Cases") == "Water and Law -- A Review"
  expect shorten("Amendments to Water § 404 of the Act") == "Amendments to Water § 404"
  expect shorten("Water Rights in Pre- and Post-War Spain and Italy")
    == "Water Rights in Pre- and Post-War"
  expect shorten("A & M University Funding") == "A & M University Funding"
}

test "an apostrophe isn't taken for a quotation mark" {
  expect shorten("States' Rights in the '90s: A Review") == "States' Rights in the '90s"
}

test "an opening article stays if only punctuation follows it" {
  expect shorten("A : A Novel") == "A"
  expect shorten("The , and Other Marks") == "The , and Other Marks"
}

type Word = Int where 0 <= it < 12
const odd_words = ["The", "a", "of", "Water", "Law:", "Pays?", ":", ",", ";", "(", ")", "“"]

test "a short title is never blank, and has no loose punctuation at either end" (
  choices: List<Word>,
) {
  title = tidy(choices.map(choice => odd_words[choice]).join(" "))
  short = shorten(title)
  expect short.is_empty() == title.is_empty()
  expect short == tidy(short)

  // It's a part of the title, but for any stops among its last marks.
  expect title.contains(unicode.split_suffix_where(short, char => char is ' ' | ')' | '“').0)
  expect without_pauses(title).contains(without_pauses(short))
}

fn without_pauses(text: Str) -> Text { text.split_in(ascii_set(" ,:;")).join("") }

test "a stop at the cut is dropped from spaced marks, but never leaves its marks empty" {
  expect shorten("( Law: ) : The") == "( Law )"
  expect shorten("The “,”: A History") == "“,”"
  expect shorten(".: A History") == "."
}

// A part of a title that mustn't be cut, and what joins it to the part before.
data Phrase { joiner: Word, marks: Word?, words: Word }

const joiners = [" ", " ", " ", ", ", " - ", " -- ", " — ", "- ", " / ", " & ", " | ", " § "]

const paired_marks = [
  "(_)", "[_]", "“_”", "‘_’", "\"_\"", "'_'", "«_»", "« _ »", "„_“", "‹_›", "「_」", "(“_”)",
]

const long_phrases = ["Clean Water", "Nation's Last Clean Water", "Nation’s Last Clean Water"]

test "a title is cut only after a whole phrase, and a long one is cut" (phrases: [Phrase; 7]) {
  var title = "", whole_phrases = List<Text>()
  for at, phrase in phrases {
    if at > 0 { title += joiners[phrase.joiner] }
    if phrase.marks is some(marks) {
      title += paired_marks[marks].replace("_", long_phrases[phrase.words % 3])
    } else {
      title += ["Water", "Law’s", "States'"][phrase.words % 3]
    }

    whole_phrases.push(title)
  }

  expect whole_phrases.has(shorten("{title} Act of 2023 as Amended").trim_suffix(" Act"))
}

test "a short title never starts with what joined it to an article" {
  joiner = each(joiners.filter(between => between != " § "))
  expect shorten("A{joiner}Z Guide")[0].is_letter()
}

// Each of these ends in its own mark, if it has one.
const last_words = ["Water", "2023", "States'", "U.S.", "al.", "Sess.", "Pays?", "Waiting..."]
const stops = ["", "", "", ",", ":", ";", "."]

test "a short title is the same whatever stops stood at the cut, inside its marks or outside" (
  choices: [u8; 3],
  inner: Word?,
  outer: Word?,
) {
  for word in last_words {
    var bare = "Law of Clean {word}", stopped = copy bare
    for at, marks in [none, inner, outer] {
      pair = if at == 0 { "_" } else { paired_marks[marks else continue] }
      stop = stops[choices[at] % stops.size]
      (bare, stopped) = (pair.replace("_", bare), pair.replace("_", stopped))
      if not (stop == "." and stopped.ends_with(".")) { stopped += stop }
    }

    // A title isn't cut after a spaced guillemet for its length, or at all if “ both opens and
    // closes in it.
    for rest in [": A Review", " Then and Now"] {
      if shorten(bare + rest) == bare { expect shorten(stopped + rest) == bare }
    }
  }
}
