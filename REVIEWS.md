# Reviews

## 2027-01-08, at c58e481

I drove the built program on a terminal. I tried the remarks ticket's cases, odd remarks through saving
and reopening, about 50 house patterns, and odd names and titles. I ran 400 random memos of similar
sources in the standard style, and 60,000 random keys on terminals of 4 to 50 rows. I also tried links,
a file cut short or deleted while in use, two copies on one memo, signals and a closed terminal. Nothing
panicked, and no work was lost without a warning. A memo of 1,000 similar sources and 5,000 footnotes
opens and exports in under a second.

### Bugs, worst first

1. **A short citation can be exactly the title of a different source.**
   - Input: in the standard style, add two CBO reports. One is "Budget and Economic Outlook", 2023,
     with the short title "February Outlook". The other is "Budget and Economic Outlook: An Update",
     2024, with none. Cite the update, then the first report, then the update at page 4.
   - Right: note 3 shows that it means the update, as by its subtitle or its year. SPEC.md says that
     short citations are unambiguous, and that sources with similar titles are distinguished.
   - Got: note 3 sends the reader to the report in note 2, with no warning.

         1. CBO, Budget and Economic Outlook: An Update (2024).
         2. CBO, Budget and Economic Outlook (2023).
         3. CBO, Budget and Economic Outlook, 4.

   - A like case needs no typed short title. Beside CBO's "Federal Support for Water Infrastructure",
     its "Federal Support for Water Infrastructure in Rural Areas" is cited as `CBO, Federal Support
     for Water, 4.`, which fits both.

2. **An omitted field can leave its period behind.**
   - Input: set a report's full pattern to `{body}, *{title}*, <{pages} *et seq*.>, {year}.`, and cite
     the CBO report "Outlook", 2023, with no pages.
   - Right: `CBO, Outlook, 2023.`, as it is with `*et seq.*`. Rule 4 in NOTES.md says that an omitted
     field leaves no stray punctuation, whatever the house style.
   - Got: `CBO, Outlook., 2023.` Likewise, the pattern `{number} ({session} *Sess*.), {year}, {pages}.`
     gives `H.R. 1., 2023.` for a bill with no session.

3. **"Id." and "Ibid." lose their period before a remark or a semicolon, if that period is upright.**
   - Input: set the repeated pattern to `*Id*. at {pages}.`, and cite "Outlook" at page 4 in four
     footnotes. Give the third the remark "noting gaps", and the fourth a second citation.
   - Right: `Id. (noting gaps).` and `Id.; CBO, Water (2023).`, as with `*Id.* at {pages}.`. README.md
     says that only the period that ends the pattern is lost, and that an abbreviation keeps its own.
   - Got: note 2 is `Id.`, but 3 is `Id (noting gaps).` and 4 is `Id; CBO, Water (2023).` The pattern
     `*Ibid*., {pages}.` does the same.

### For the owner to decide

Each of these is a gap or a rule that README.md or NOTES.md names.

- Both open questions in NOTES.md stand. The ticket's case 2 prints `But see ibid., 12`. The second
  question has a likelier example: enter a hearing with and without the witness Jane Smith, and give
  the one without her the remark "statement of Jane Smith". They become 2023a and 2023b everywhere.
- A period after a word doesn't end its clause, so the word goes with a field in the next sentence.
  `{version} version. {url}.` loses "version" when there's no URL, and `{witness} testifying. {url}.`
  keeps "testifying." when there's a URL and no witness. Should only an abbreviation reach across?
- Two versions of a bill aren't named in their short citations if the bill is spelled two ways. They
  are `HB 0012` and `HB 12`, or `S.B. 1 (88th Leg.)` and `S.B. 1 (Eighty-eighth Legislature)`. Should
  those match, or bring a warning?
- Every author is read as "Last, First". So "Mathematica, Inc." prints as `Inc. Mathematica`, and
  "Smith, Jane; et al." as `Jane Smith and et al.` Should there be a way to keep a name as it's typed?
- A web address counts as an abbreviation. A pattern that ends in `available at Congress.gov.` gives
  `Congress.gov.;` and `Congress.gov. (remark).` Should that period go?
- With two copies on one memo, the second to save shows "Not saved", and prints its memo when it's
  quit. If its terminal is closed instead, that work is gone. Should it go to another file?

## 2027-01-08, second review, at 3ce02bf

I drove the built program on a terminal, looking where the first review didn't. The code hasn't changed,
so bugs 1 to 3 stand, and the numbers below go on from them.

I tried editing earlier citations, pastes, keys behind a dialog, and long titles and remarks at 80×24.
I tried how titles are shortened and how names and numbers are filed, and every set of omitted fields in
the standard full and bibliography patterns and in 14 others, modeled on styles such as Bluebook, APA
and MLA. I also tried odd file names, hand-edited memos, 1,000 witnesses at one hearing and 2,000
citations in one footnote. Nothing panicked or was slow. On 500 random memos with no remarks, the text
and HTML exports agreed, and the text was the same as from the program before remarks (71f22cd).

### Bugs, worst first

4. **Typing a character in a citation's search box and erasing it changes the cited source.**
   - Input: add the CBO reports "Outlook" and "Dams", both of 2023. Cite "Dams" at page 5, with the
     remark "noting gaps". To make that page 50, press Enter on the footnote and type 0. The cursor
     starts in the search box, so press Backspace and Tab, type 0 again, and press Enter.
   - Right: `CBO, Dams (2023), 50 (noting gaps).` The search is empty again, and no other source was
     chosen.
   - Got: `CBO, Outlook (2023), 50 (noting gaps).` The pages and the remark now belong to the memo's
     first source, and that's saved. A lone space in the search box does it too. The form's preview
     shows the change, but nothing asks, and there's no undo.

5. **A short citation can be nothing but a year.**
   - Input: set an article's short pattern to `{surnames} ({year}), {pages}.` Add two articles in
     Governing, both of 2023: "Lead Pipes", with no author, and "Dams", by "Smith, Jane". Cite "Lead
     Pipes", then "Dams", and then "Lead Pipes" at page 4.
   - Right: note 3 names its source, as in `Lead Pipes (2023), 4.` SPEC.md says that short citations
     are unambiguous. The program does supply the title if the pattern has no `{year}`.
   - Got: `(2023), 4.`, which fits both articles, with no warning.

6. **A shortened title can end in a doubled comma, in the standard style.**
   - Input: add an article by "Smith, Jane" in Governing, 2023, with no short title. Its title is
     `States Ban "Forever Chemicals," but Costs Remain Unclear`. Cite it, then another source, and then
     it again at page 4.
   - Right: `Smith, “States Ban ‘Forever Chemicals,’” 4.` README.md counts a doubled comma, or one
     before a period, as stray, and the title has neither.
   - Got: `Smith, “States Ban ‘Forever Chemicals,,’” 4.` With no pages, it's
     `Smith, “States Ban ‘Forever Chemicals,.’”`. A report with that title gives
     `CBO, States Ban "Forever Chemicals,", 4.`
   - Likewise, the report "Water Policy in 2023. A Review of States" is cited as
     `CBO, Water Policy in 2023., 4.`

7. **An added detail can come between the pages and their label.**
   - Input: set a bill's short pattern to `{number}, *§* {pages}.` Add H.R. 1 of the 118th Cong. in the
     versions "introduced" and "enrolled". Cite each, and then the first again with the pages "2".
   - Right: `H.R. 1 (introduced), § 2.`, as with an upright §. README.md warns that this § outlasts
     omitted pages, but here no field in the pattern is omitted.
   - Got: `H.R. 1, § (introduced) 2.` With `*p.* {pages}`, one of two similar reports is
     `CBO, Outlook, p. (2023) 4.` The pattern's preview looks right when there are pages.

8. **A number with a thousands comma is filed by its first digits.**
   - Input: cite the CBO reports "500 Dams", "2000 Farms" and "10,000 Wells", all of 2023.
   - Right: the bibliography has them in that order. NOTES.md says that it ignores punctuation, and
     that a number sorts by value.
   - Got: "10,000 Wells" comes first. So too, "The $1,200 Rebate" comes before "The $600 Rebate".

### For the owner to decide

Each of these follows from a rule in NOTES.md, or is a case that its rules leave out.

- Two different bills can read as two versions of one. Enter H.B. 1 of the 88th Leg., enrolled, with no
  session, and H.B. 1 of its "3d Spec. Sess.", as introduced. They're cited as `H.B. 1 (enrolled)` and
  `H.B. 1 (as introduced)`. So are bills of 2021 and 2023 whose legislature is just "Tex. Leg.". Should
  the session or the year be named?
- Filing runs on from the author into the title, so one author's works can be split by another's:
  `Lee, Min. “Aid.”`, then `Lee, Min Jung. “Budget.”`, then `Lee, Min. “Zoning.”` It also files "H. R. 5"
  and "H. Res. 2" ahead of "H.J.Res. 3", and "H.R. 9" and "H.Res. 1" after it. Should authors be compared
  first, and a bill's spaces be ignored?
- Esc asks before it drops a changed source, but Ctrl-C quits at once and drops it. Somebody who selects
  a citation in the preview may well press Ctrl-C to copy it. Should that ask too?
