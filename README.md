# cite

This is a full-screen terminal program that writes the footnotes and the bibliography of a legislative
memo. You enter bills, hearings, reports and articles, and then the order of your footnotes and the
pages that they cite. It chooses a full, short or repeated citation for each, tells similar sources
apart, and writes the notes and a sorted bibliography in your house style.

## Running it

Build the program, and give it the name of a memo:

    stet build
    tmp/main water.json

If that file doesn't exist, you start with an empty memo. The memo is saved there as you go. Keys 1 to
4 choose a screen, the arrows move, and q quits. The bottom rows list the keys that work.

### From an empty memo to its notes

Type what's shown `like this`, and press the keys that are named.

1. Add a bill. Press a and then b. Type `H.R. 1234`, press Tab three times, type `118th Cong.`, press
   Tab twice, type `introduced`, press Tab, type `2023`, and press Ctrl-S.
2. Add another version of it. Press c, type `enrolled`, press Tab, type `2023`, and press Ctrl-S.
3. Add a report. Press a and then r. Type `CBO`, press Tab twice, type `Water Costs: A Review`, press
   Tab three times, type `2023`, and press Ctrl-S.
4. Press 2 to go to the footnotes, and a to add one. Type `introduced` to find its source, and press
   Enter. Type `sec. 2` for its pages, and press Enter.
5. Cite the same source again. Press a and then Enter, type `sec. 3`, and press Enter.
6. Cite the whole of the other version. Press a, type `enrolled`, and press Enter twice.
7. Add the report to that footnote. Press c, type `cbo`, and press Ctrl-T for the signal "see". Press
   Enter, type `14`, and press Enter.
8. Go back to the first version. Press a, type `introduced`, press Enter, type `sec. 2`, and press
   Enter.
9. Press 4 to see the result, t to write it to a file, and q to quit.

The working folder now has water-notes.txt:

    Notes

    1. H.R. 1234, 118th Cong. (introduced, 2023), sec. 2.
    2. Ibid., sec. 3.
    3. H.R. 1234, 118th Cong. (enrolled, 2023); see CBO, Water Costs: A Review (2023), 14.
    4. H.R. 1234 (introduced), sec. 2.

    Bibliography

    CBO. Water Costs: A Review. 2023.
    H.R. 1234, 118th Cong. (enrolled, 2023).
    H.R. 1234, 118th Cong. (introduced, 2023).

### The keys

| Screen | Keys |
|-|-|
| 1 Sources | a adds one, Enter edits, c copies it or starts another version of a bill, d deletes |
| 2 Footnotes | a adds one at the end, i inserts, K and J move it up and down, m moves it to a number, d deletes all of it |
| 2 Footnotes, on the selected citation | Enter edits it, c adds another at the end of its footnote, x removes it, [ and ] move it earlier and later |
| 3 House style | Enter edits a pattern or a signal's wording, r resets it |
| 4 Output | t writes water-notes.txt in the working folder, and h writes water-notes.html, which keeps the italics |

In a form, Enter or Tab goes to the next field, Ctrl-S saves and Esc cancels. In a citation's form,
Ctrl-T goes to the next signal, and clears it after the last. Ctrl-R goes to the remark, and opens its
field if the citation has none. To clear a remark, leave that field blank. Enter saves from the pages
or the remark.

A search in that form keeps the source that you last picked with the arrows. If it rules that one out,
it goes back to the one that the form opened with, if that matches, and otherwise to the first match.

## What it writes

A footnote can hold several citations, and each can have a signal: "see", "see also", "see, e.g.,",
"cf." or "but see". "Ibid." only opens a footnote, and never follows one that has several citations.

    5. See ibid., § 3; but see H.R. 1234 (enrolled), § 3.

A citation can also have a remark, which is one line of free text. It prints in parentheses, upright
and as it's typed, and you needn't type the parentheses. "Ibid." doesn't carry it over, and the
bibliography has none.

    6. H.R. 1234 (enrolled), § 4 (authorizing $4 billion).
    7. Ibid.

A short title, whether you typed it or it was made up, gives way to the full title if another source's
title begins with the same words and nothing else in the citation tells the two apart. So "Water Policy"
isn't cited as `CBO, Water` while the memo has CBO's "The Water Quality Gap", even uncited.

Bills with one number are told apart by legislature, session and version. Two spellings of a
legislature are matched only by a number in figures. So "88th Leg." matches "88th Legislature", but
not "Eighty-eighth Legislature". Two spellings of a session aren't matched, so "1st Sess." and "1st
Session" count as two sessions, and both are named.

## The house style

Each type of source has a pattern for its full, short and bibliography forms. A pattern looks like
the citation that it makes:

    {authors}, "{title}," *{journal}* {volume}, no. {issue} ({year}): {pages}.

- An omitted field takes its punctuation with it, and any quotes or brackets that it leaves empty.
- Words go with the next field in their clause, as in `no. {issue}`, or else with the one before.
- A word or a sign that touches just one field goes with that one, as in `{pages}ff.` or `{pages}+`.
- A word's period goes with it, whether you type `*Sess.*` or `*Sess*.`.
- If a pattern asks for fields that name a source, and the source has none of them, its number or its
  short title is put in front. So `{surnames} ({year})` gives an unsigned article as `Lead Pipes (2023)`.
- `*Stars*` make italics. `<Angle brackets>` group without printing. A word or a sign inside them goes
  when every field in them is omitted. Brackets that hold no field stay, so `<Id.> at {pages}.` keeps
  its "Id." when there are no pages.
- `"{title},"` puts commas and periods inside the quotes, and `"{title}",` puts them outside.
- Inside a pattern's double quotes, a field's own pair prints as single quotes. If that pair ends the
  field, a comma or a period that's inside the pattern's quotes goes inside both, as in
  “Defining ‘Waters,’”. An unpaired quote prints as it's typed.
- Leave the repeated pattern blank to get a short citation in place of "Ibid.".
- Before a semicolon or a remark, a citation loses the period that ends its pattern. If the pattern
  ends in a common abbreviation, as in `{pages}ff.`, that period stays. To keep a rarer one's, give the
  pattern its own, as in `<{pages} Anm.>.`.
- A remark that ends its footnote is followed by a period if its citation's pattern ends in one.
- Each signal's wording has a row below the patterns. A pair of stars makes italics there, and all
  else prints as it's typed.

Outside angle brackets, a word or a sign that could belong to either field, or to none, can outlast
an omitted field. Put it in angle brackets with the field that you mean:

| Pattern | What's left | Write |
|-|-|-|
| `{pages} †.` | The †, which touches no field, when there are no pages | `<{pages} †>.` |
| `*§* {pages}` | The §, which has marks of its own, when there are no pages | `<*§* {pages}>` |
| `{session} Sess. ({year})` | "Sess.", which goes with the year, when there's no session | `<{session} Sess.> ({year})` |

## Limits

| Limit | Way around it |
|-|-|
| Authors need semicolons between them. `Jane Smith, Min Lee` is read as one name. | Type `Smith, Jane; Lee, Min`. |
| Every author is read as "Last, First". `Mathematica, Inc.` prints as `Inc. Mathematica`, and `Smith, Jane; et al.` as `Jane Smith and et al.` | A name with no comma prints as it's typed. For "et al.", enter three or more authors. |
| A source that only lacks a similar one's detail is cited without any, as `CBO, Outlook` is beside `CBO, Outlook (R1)`. | Enter that detail for both. |
| A bill that's spelled two ways, as `HB 0012` and `HB 12` or with "88th" and "Eighty-eighth", counts as two bills, so its short citations don't name their versions. | Spell it one way. The key c copies it. |
| Two different bills with one number read as versions of one, if only one gives its session, or if their legislature is just "Tex. Leg.". | Give both sessions, and the legislature's number. |
| An added detail comes between the pages and a label that has marks of its own. `*§* {pages}` gives `H.R. 1, § (introduced) 2.` | Write `<*§* {pages}>`. |
| A period after a word doesn't end its clause, so `{version} version. {url}.` loses "version" when there's no URL. | Write `<{version} version>. {url}.` |
| A word with a period inside it, such as `Congress.gov` or `2.0`, counts as an abbreviation. So it keeps the period after it before a semicolon or a remark, and where a title is cut, as in `CBO, Policy after Web 2.0., 4.` | End the pattern `<Congress.gov>.`, or type a short title. |
| A number with a thousands comma is filed by its first digits, so "10,000 Wells" comes before "500 Dams". | Type `10000`, or move the entry after exporting. |
| Filing runs on from the author into the title, so a work by "Lee, Min Jung" can come between two by "Lee, Min". | Move the entry after exporting. |
| Spaces in a bill's number count in filing, so "H. Res. 2" is filed apart from "H.Res. 1". | Space the numbers alike. |
| A memo can't be reached by a link that leads out of the working folder, as to a shared drive. | Name it by its real path. |
| Ctrl-C quits at once, and drops a changed form without asking. | Save with Ctrl-S first. |
| With two copies of the program on one memo, the second to save shows "Not saved". Its work is lost if its terminal is closed. | Quit it with q, which prints its memo. |

## What's proved, and what's only tested

A proof holds for every memo and every house style, while a test tries only some. The proofs start
from a pattern that has been read, and end at the text of each note and entry. Where they say that a
citation prints something, they mean that its text is somewhere in the citation.

### The promises in SPEC.md

**Two different sources never share a short citation.** It's proved that they never have the same text
for a short citation, or for any other form. So apart from "Ibid.", citations with the same text cite
the same source. That holds with or without their remarks, and leaves out their signals. It's only
tested that the difference tells a reader which source is meant: that it's more than case, accents or
punctuation, that similar sources get the right detail, and that a shortened title gives way when it
could be taken for another's.

**Different versions of a bill remain different sources.** It's proved that a source, new or edited, is
accepted exactly when it's complete and differs from every other in its type or in a detail, such as
its version. Case and the short title don't count. It's also proved that if the memo has two versions
of a bill, every full, short and bibliography citation of each prints its version. Bills with one
number from two sessions of a legislature print their sessions in the same way. Which spellings of a
number, a legislature, a session or a version count as the same is only tested.

**The first mention is always in full, even after reordering.** It's proved that the first mention of a
source uses the full pattern, in any order of the footnotes and their citations, that no later one
does, and that the notes are rewritten after every change. The text of the standard patterns is only
tested.

**An omitted optional field leaves no stray punctuation.** This is proved in part. Whichever fields are
omitted, every separator that's kept has text on both sides, and each kind of quote or bracket in the
pattern is closed as often as it's opened, and is never empty. The finished text has just those parts,
in order, and the pattern's ending, though a comma or a period may differ.

It's also proved that a citation has none of the following, unless a field, or a word or a separator in
its pattern, has some of its own. This is all that the proofs mean by stray punctuation, and
src/proofreading.stet defines it.

- a doubled space, or empty quotes or brackets
- a period after a period, a question mark or an exclamation mark
- a comma, colon or semicolon that's doubled, or that comes before a period, a closing bracket or the end
- any of those six marks after a space, after an opening quote or bracket, or at the start

A title with "..." in it, or a style that puts a space before its colons, counts as having some of its
own, so that second proof says nothing about its citations. It's only tested that the standard patterns
have none, and that tidied and reworded values, such as a shortened title, have none.

The rest of this promise is only tested. That covers which separator is kept, that two fields don't run
together, and that a comma or a period is there just when it should be, on the right side of a quote.
It also covers which words, signs and periods are omitted with a field, so that none leaves a stray
dash or slash, or a lone period as in `Outlook., 2023`.

### The other proofs

In each of these, all is proved but what's said to be only tested.

- **Sources.** Adding, editing or deleting a source changes no other, and a change that's refused
  changes nothing. A cited source can't be deleted. Which fields each type requires, and how typed
  text is tidied, are only tested.
- **Footnotes.** Adding, editing, moving or deleting a footnote or a citation leaves every other
  citation with its source, its pages, its signal and its remark, and so does deleting a source. It's
  only tested that the screens act on what's selected, and that a search changes a citation's source
  only by ruling it out.
- **"Ibid."** It's used for a note's first citation when the note before has just one citation, of the
  same source, and nowhere else. The short form takes its place for a whole source after a note that
  cited pages, or if the house style would leave "Ibid." blank. Which styles would is only tested.
- **Pages.** "Ibid." has no pages if they're the same as before, and every other citation prints the
  pages that it cites. Where they go in the citation is only tested.
- **Fields.** A citation prints each field that its pattern asks for, just as it's stored. Inside a
  pattern's double quotes, though, a double quote may become single, and if it ends the field, a comma
  or a period may come before it. It's only tested which quotes make a pair, that each pair becomes
  single, and that the quote which ends a field is printed. The authors, the short title and the year
  are reworded or given a letter, and printing them is only tested too.
- **Names.** If a pattern asks for a field that names a source, its citation prints one that it asks
  for and the source has, or else a bill's number or another source's short title. It's only tested
  which fields name a source, that a made-up short title isn't blank, and that the name is added only
  where it's needed, in front.
- **Notes and signals.** A note is its footnote's citations, once each and in order, with a semicolon
  and a space between. Each is behind its own signal, if it has one, and a space. If none of them, with
  its signal, has stray punctuation, the note has none. It's only tested how a signal's wording and its
  capital are printed, that it adds no stray punctuation, that "ibid." is lower case after it, and which
  period is lost before a semicolon.
- **Remarks.** Each citation, even "Ibid.", has its own remark and no other. The citation ends as it
  would before a semicolon, and then come a space and the remark, once, in parentheses. A period can
  follow only at the footnote's end. A remark adds no stray punctuation unless it has some of its own.
  An empty remark adds nothing, and the bibliography has none. It's only tested how a typed remark is
  tidied, which ones count as blank, which patterns end in a period, and that the remark is upright in
  the finished note.
- **The bibliography.** It lists each cited source once, and no other, in the order of the entries' sort
  keys. It's only tested that those keys are alphabetical, and which "The", "A" or "An" they ignore.

### What no proof covers

Reading a pattern is only tested. So is the program's never crashing or hanging, which is tried with
random keys and random sources.

The screens are tested against a plain model of a memo. The exported files and saving are tested too,
including a failing disk, a power cut and two copies of the program on one memo. So is a memo of 1,000
sources and 5,000 footnotes. At that size an edit takes about an eighth of a second, or a quarter if
each has a remark. At 200 footnotes it takes about 10 ms.
