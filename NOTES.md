# Notes

## Open questions
- Should a title that's cut after "2.0." or "Congress.gov." keep that period? It would stay at the end
  of a pattern, so by the owner's rule it stays at a cut, and gives `CBO, Web Policy in 2.0., 4.` That's
  arguably stray under rule 4.
- If a search rules out the source that was picked with the arrows, but matches the one that the form
  opened with, which is selected? The program takes the one that it opened with, and not the first match.

## Rules that must always hold
1. Two different sources never share a short citation, with or without its remark.
2. Different versions of a bill remain different sources.
3. The first mention of a source is in full, and no other is, however footnotes or their citations
   are reordered. It's the first in reading order, footnote by footnote and left to right.
4. Neither an omitted field nor the shortening of a title leaves stray punctuation, whatever the
   house style.
5. "Ibid." never sends the reader to the wrong source or the wrong page. It's only ever a footnote's
   first citation, and never follows a footnote that has several.
6. The bibliography is sorted, and lists each cited source once.
7. A citation keeps its source, its pages, its signal and its remark when anything else is added,
   edited, moved or deleted, and adding or editing a source never changes another.
8. Bills with one number from different sessions of a legislature always name their sessions,
   whatever the house style.
9. An omitted field leaves behind no word or sign that angle brackets join to it alone.
10. A footnote prints each of its citations once, in order, with its own signal and pages, and joining
    them adds no stray punctuation.
11. A remark prints once, with its own citation. "Ibid." doesn't carry it over, and the bibliography
    prints none.
12. A blank remark leaves no parentheses or other stray punctuation.
13. A citation's source changes only when the user picks another, or a search rules it out.
14. A shortened title is never how another source's title begins, unless the rest of the citation
    tells the two apart.

## Other rules
- A footnote holds one or more citations, and may cite a source twice. A new citation goes at its end,
  and starts with the source of the one before it. Removing the only one deletes the footnote.
- The bibliography lists only the sources that are cited, anywhere in any footnote.
- A citation that a remark or another citation follows loses the period that ends its pattern, and so
  too a comma, a colon or a semicolon there. An ellipsis stays.
- That period stays after a word that has another, as "U.S." does, and after the usual abbreviations
  that src/wording.stet lists, such as "ff.", "ed." or "Sess.". It goes after any other word.
- A remark that ends its footnote takes a period if its pattern ends in one, even an abbreviation's or
  one inside closing marks. An ellipsis doesn't count, and nor does an abbreviation's period inside
  parentheses or square brackets, as in `({year} ed.)`.
- A remark is tidied as pages are, and again inside a pair of parentheses that encloses all of it. Only
  that one pair is taken for the remark's own, so `((a))` prints as it's typed.
- Signals and remarks play no part in choosing a full, short or repeated citation.
- Pages and remarks count when sources are told apart. "Outlook" with the remark "update" would read
  like "Outlook (Update)", so both get a detail or a letter, in every note and in the bibliography.
- A signal's first letter is made a capital where it opens a footnote, and elsewhere is as it's typed.
  After a signal, the first letter of the house's word for "Ibid." is lower case. Pages never change.
- A signal's wording keeps its punctuation, and a star that has no partner. It loses the spaces at its
  ends, and is refused if it would print nothing.
- Each memo keeps its own house style.
- A year is four digits, or "n.d.".
- A source is refused as a duplicate if its type and every field but its short title match another's,
  ignoring case.
- A new version of a bill starts with its version, year and URL blank, and the cursor in Version. A
  copy of any other type keeps every field.
- Extra spaces, and commas, colons or semicolons at either end, are dropped from what's typed.
- Pages are free text, and are printed as they're typed.
- Authors are typed as "Last, First; Last, First". Three or more are shortened with "et al.".
- A blank short title is made from about the first four words of the main title. It's never cut inside
  quotes or brackets, or after a dash or a sign. It drops a comma, a colon or a semicolon at the cut,
  even inside closing marks, and a period too unless that would stay at the end of a pattern.
- A short title, whether made up or typed, gives way to the full title under rule 14. Whole words are
  compared, ignoring case, accents, punctuation and an opening article. Any short title that then
  differs from its own title counts as shortened, in whichever form it's printed without that title.
- The rest of a citation tells two sources apart if the other, cited with the same added details, would
  read differently. So `CBO, Water (2023)` isn't told from CBO's "Water Quality" of 2023, and
  `CBO, Water` is told from one that has an author. Of two sources with one title, the one that lacks
  the other's added detail is told apart by that, and keeps its short title.
- Sources are similar if a citation of each reads the same, ignoring case, accents and punctuation.
  So are bills with one number, and other sources with the same type, authors, issuer and title.
- Similar bills are told apart by legislature, session and version, which are added in that order.
  Other sources are told apart by full title, then by year, and then by their other details. The last
  resort is a letter, as in 2022a, in the order that they were entered.
- Bills are versions of one bill if their numbers read the same and their legislatures have the same
  first number, as "118th Cong." and "118th Congress" do, or if neither has a number. Every citation
  of each names its version.
- If two or more different sessions are given among bills with one number and one legislature, every
  citation of each names its session, if it has one. A blank session isn't a different session.
- Sources are told apart whether or not they're cited, and even if the house style omits the detail.
- Authors, issuing body, committee, witness, title, short title and number name a source. If a pattern
  asks for some of those and the source has none of them, a bill's number or another source's short
  title is put in front. So it is if the source has none of the pattern's fields at all.
- A dash or a slash in a pattern is a separator, unless it follows a field and comes before a stop, a
  closing bracket or the end, as in `({year}–)`. A separator that opens a pattern isn't printed.
- A word's period comes and goes with it, on whichever side of a closing star it stands. After the
  star it's upright. An ellipsis there isn't the word's.
- A period that a comma, a colon or a semicolon follows, as in `{issue}., {year}`, is omitted with the
  field before it.
- If an omitted field was all that stood between two others, a space takes its place.
- A comma is never moved inside parentheses or brackets, even if the pattern has one there.
- A word that has marks of its own, as in `*vol.* {volume}`, stays when the field is omitted, unless
  both are put in angle brackets. Outside them, only §, ¶, #, № and © label a field across a space.
- Inside angle brackets, a sign is any punctuation but a comma, a period, a colon or a semicolon. One
  that joins the brackets to their neighbor is printed only between two things. That's a dash, a slash,
  a bullet, & or a mathematical sign, as in `{title} <& {pages}>`, or any sign where the brackets
  touch the neighbor, as in `{title}< ◆ {pages}>`. One that comes before a stop or the end joins
  nothing, and is printed with its field.
- A space just inside a closing mark, as in `*{title}, *{pages}`, is printed after the mark. One that
  only pads quotes or brackets is dropped.
- A straight quote in a field faces the way that its neighbors suggest, and can pair with a curly one.
  After a digit it may mean inches, so there it only closes a quote that no other does.
- A note's pattern is refused without {pages}, and so are marks nested more than 100 deep.
- The bibliography is sorted word by word, ignoring case, accents, punctuation and a "The", "A" or
  "An" that opens the entry or a title, wherever that stands. A bill's number never loses its "A". A
  number is a word of its own and sorts by value, so H.R.9 comes before H.R. 10.
- Entries that differ only in the article of a title after an author are sorted by that article.
- A citation's form selects the source that was last picked with the arrows, if the search matches it.
  Otherwise it selects the one that it opened with, if that matches, and otherwise the first match.
- The footnote form previews the whole footnote, if that fits under a list of three rows, and otherwise
  the citation that's being edited.
- A form always shows the field that has the cursor. That takes a terminal of four rows.
- Deleting, removing a citation, resetting a pattern or a wording, leaving a changed source and
  replacing an exported file all ask first.
- A memo's file isn't overwritten if it's damaged, or if somebody else has saved it since it was
  opened. A save that fails is shown and tried again. If it still fails at the end, the memo is
  printed, and the exit code is 1.
