# cite

A full-screen terminal program that writes the footnotes and the bibliography of a legislative memo.
You enter bills, hearings, reports and articles, and then the order of your footnotes and the pages
that they cite. It chooses a full, short or repeated citation for each, and tells similar sources
apart:

    1 full     H.R. 1234, 118th Cong. (as introduced, 2023), § 2.
    2 repeated Ibid., § 3.
    3 full     H.R. 1234, 118th Cong. (enrolled, 2023).
    4 short    H.R. 1234 (as introduced), § 2.

## Running it

    stet build
    tmp/main water.json

The memo is kept in the file that you name, and is saved as you go. Keys 1 to 4 choose a screen, the
arrows move, and q quits. The bottom row lists the keys that work.

| Screen | Keys |
|-|-|
| 1 Sources | a adds one, Enter edits, c copies it or starts another version of a bill, d deletes |
| 2 Footnotes | a adds one at the end, i inserts, Enter edits, K and J move it up and down, m moves it to a number, d deletes |
| 3 House style | Enter edits a pattern, r resets it |
| 4 Output | t writes water-notes.txt in the working folder, and h writes water-notes.html, which keeps the italics |

In a form, Enter or Tab goes to the next field, Ctrl-S saves and Esc cancels.

## The house style

Each type of source has a pattern for its full, short and bibliography forms. A pattern looks like
the citation that it makes:

    {authors}, "{title}," *{journal}* {volume}, no. {issue} ({year}): {pages}.

- An omitted field takes its punctuation with it, and any quotes or brackets that it leaves empty.
- Words go with the next field in their clause, as in `no. {issue}`, or else with the one before.
- `*Stars*` make italics. `<Angle brackets>` group without printing, so `<Id.> at {pages}.` keeps
  its "Id." when there are no pages.
- `"{title},"` puts commas and periods inside the quotes, and `"{title}",` puts them outside.
- Leave the repeated pattern blank to get a short citation in place of "Ibid.".

## What's proved, and what's only tested

The proofs hold for every memo and every house style. They don't show that the program never crashes
or hangs, which is tested with random keys and random sources.

| Proved | Only tested |
|-|-|
| Two different sources never have the same text for a short citation, or for any other form. Apart from "Ibid.", notes with the same text cite the same source. | That they differ in more than case, accents or punctuation, and which detail is added. |
| Sources whose versions differ, by more than case or spacing, are never taken for one document. A complete source is accepted unless it's a duplicate, and never replaces another. | That their citations name the version. |
| The first mention of a source uses the full pattern, in any order of the footnotes, and no later one does. The notes are rewritten after every change. | The wording of each pattern, and of names and short titles. |
| When a pattern is filled in, every separator that's kept has text on both sides, and no quotes or brackets are empty. | Reading the pattern, keeping every field that was given, and the last step, which places the final period and moves commas inside quotes. |
| "Ibid." only follows a note on the same source, and never stands for a whole source after a note that gave pages. | The pages that it shows. |
| The bibliography lists each cited source once, and no other, in the order of the entries' sort keys. | That those keys are alphabetical. |
| Moving or deleting a footnote, or deleting a source, leaves every other footnote with its source and its pages. A cited source can't be deleted. | Inserting and editing a footnote. |

The screens, the exported files and saving are tested, including a failing disk and two copies of the
program on one memo. So is a memo of 1,000 sources and 5,000 footnotes. At that size an edit takes
about a quarter of a second, and at 200 footnotes about 10 ms.
