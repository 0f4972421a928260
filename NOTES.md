# Notes

## Rules that must always hold
1. Two different sources never share a short citation, with or without its remark.
2. A shortened title is never how another source's title begins, unless the rest of the citation
   tells the two apart.
3. Different versions of a bill remain different sources, and every citation of each names its
   version. Bills with one number from different sessions of a legislature name their sessions in the
   same way. Both hold whatever the house style.
4. The first mention of a source is in full, and no other is, however footnotes or their citations
   are reordered. It's the first in reading order, footnote by footnote and left to right.
5. "Ibid." never sends the reader to the wrong source or the wrong page. It's only ever a footnote's
   first citation, and never follows a footnote that has several.
6. Omitting a field, leaving a remark blank, shortening a title and joining citations leave no stray
   punctuation, whatever the house style. That includes a blank remark's parentheses, and any word or
   sign that angle brackets join to the omitted field alone.
7. A footnote prints each of its citations once, in order, with its own signal, pages and remark. A
   remark prints nowhere else, neither with a later "Ibid." nor in the bibliography.
8. The bibliography is sorted, and lists once each source that any citation cites, and no other.
9. A citation keeps its source, its pages, its signal and its remark when anything else is added,
   edited, moved or deleted. In its own form, its source changes only when the user picks another, or
   a search rules it out. Adding or editing a source never changes another.

## Other rules
These are the ones that neither SPEC.md nor README.md gives.

### What's typed
- Extra spaces, and commas, colons or semicolons at either end, are dropped from what's typed.
- Pages are free text, and are otherwise printed as they're typed.
- A remark is tidied again inside a pair of parentheses that encloses all of it. Only that one pair is
  taken for the remark's own, so `((a))` prints as it's typed.
- A year is four digits, or "n.d.".
- A new version of a bill starts with its version, year and URL blank, and the cursor in Version. A
  copy of any other type keeps every field.

### Footnotes and signals
- A footnote may cite a source twice. Removing its only citation deletes it.
- A new citation starts with the source of the one before it.
- Signals and remarks play no part in choosing a full, short or repeated citation.
- A signal's first letter is made a capital where it opens a footnote. After a signal, the first letter
  of the house's word for "Ibid." is lower case. Pages never change their case.
- A signal's wording loses the spaces at its ends, and is refused if it would print nothing.

### Short titles
- A blank short title is made from about the first four words of the main title. It's never cut inside
  quotes or brackets, or after a dash or a sign. It drops a comma, a colon or a semicolon at the cut,
  even inside closing marks, and a period too unless that would stay at the end of a pattern.
- Rule 2 compares whole words, ignoring case, accents, punctuation and an opening article. Any short
  title that then differs from its own title counts as shortened, in whichever form it's printed
  without that title.
- The rest of a citation tells two sources apart if the other, cited with the same added details, would
  read differently. So `CBO, Water (2023)` isn't told from CBO's "Water Quality" of 2023, and
  `CBO, Water` is told from one that has an author. Of two sources with one title, the one that lacks
  the other's added detail is told apart by that, and keeps its short title.

### Similar sources
- Sources are similar if a citation of each reads the same, ignoring case, accents and punctuation.
  So are bills with one number, and other sources with the same type, authors, issuer and title.
- They're told apart whether or not they're cited, and even if the house style omits the detail.
- Pages and remarks count. "Outlook" with the remark "update" would read like "Outlook (Update)", so
  both get a detail or a letter, in every note and in the bibliography.
- A bill's legislature, session and version are added in that order. Other sources are told apart by
  full title, then by year, and then by their other details. The last resort is a letter, as in 2022a,
  in the order that they were entered.
- Bills are versions of one bill if their numbers read the same and their legislatures have the same
  first number, as "118th Cong." and "118th Congress" do, or if neither has a number.
- A blank session isn't a different session.

### Patterns
- Each memo keeps its own house style.
- A note's pattern is refused without {pages}, and so are marks nested more than 100 deep.
- The fields that name a source are its authors, issuing body, committee, witness, title, short title
  and number. A name is also put in front of a source that has none of its pattern's fields at all.
- If an omitted field was all that stood between two others, a space takes its place.
- A dash or a slash is a separator, unless it follows a field and comes before a stop, a closing
  bracket or the end, as in `({year}–)`. A separator that opens a pattern isn't printed.
- Outside angle brackets, only §, ¶, #, № and © label a field across a space, as a word does.
- Inside angle brackets, a sign is any punctuation but a comma, a period, a colon or a semicolon. One
  that joins the brackets to their neighbor is printed only between two things. That's a dash, a slash,
  a bullet, & or a mathematical sign, as in `{title} <& {pages}>`, or any sign where the brackets
  touch the neighbor, as in `{title}< ◆ {pages}>`. One that comes before a stop or the end joins
  nothing, and is printed with its field.
- A space just inside a closing mark, as in `*{title}, *{pages}`, is printed after the mark. One that
  only pads quotes or brackets is dropped.
- A comma is never moved inside parentheses or brackets, even if the pattern has one there.
- A straight quote in a field faces the way that its neighbors suggest, and can pair with a curly one.
  After a digit it may mean inches, so there it only closes a quote that no other does.

### Periods
- A word's period is upright if it's typed after the closing star. An ellipsis there isn't the word's.
- A period that a comma, a colon or a semicolon follows, as in `{issue}., {year}`, is omitted with the
  field before it.
- Before a remark or another citation, a citation loses a comma, a colon or a semicolon that ends its
  pattern, as it does a period. An ellipsis stays, and so does the period of an abbreviation that
  src/periods.stet lists, such as "ff.", "ed." or "Sess.".
- For the period after a remark, a pattern ends in one even if that's an abbreviation's, or is inside
  closing marks. An ellipsis doesn't count, and nor does an abbreviation's period inside parentheses
  or square brackets, as in `({year} ed.)`.

### The bibliography
- It's sorted word by word, ignoring case, accents, punctuation and a "The", "A" or "An" that opens the
  entry or a title, wherever that stands. A bill's number never loses its "A". Entries that differ only
  in the article of a title after an author are sorted by that article.
- A number is a word of its own and sorts by value, so H.R.9 comes before H.R. 10.

### Screens and files
- The footnote form previews the whole footnote, if that fits under a list of three rows, and otherwise
  the citation that's being edited.
- A form always shows the field that has the cursor. That takes a terminal of four rows.
- Deleting, removing a citation, resetting a pattern or a wording, leaving a changed source and
  replacing an exported file all ask first.
- A memo's file isn't overwritten if it's damaged, or if somebody else has saved it since it was
  opened. A save that fails is shown and tried again. If it still fails at the end, the memo is
  printed, and the exit code is 1.
