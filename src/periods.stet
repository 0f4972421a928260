// Whose a period is.

// Only the word itself says whether a period is its own, as in "{pages}ff.", or just ends a pattern
// or a sentence, as in "{pages}, supra.".
const abbreviations = [
  "al", "ann", "app", "cit", "cong", "doc", "ed", "eds", "etc", "f", "ff", "hrg", "ib", "ibid",
  "id", "leg", "no", "p", "pp", "reg", "rep", "rept", "rev", "seq", "sess", "stat", "supp", "trans",
  "vol",
]

// `word` is without its last period.
pub fn is_abbreviation(word: Str) -> Bool { word.has('.') or abbreviations.has(word.lower_ascii()) }
