# Reviews

## 2027-01-08, at c58e481

I drove the built program on a terminal. I tried the remarks ticket's cases, odd remarks through saving
and reopening, about 50 house patterns, and odd names and titles. I ran 400 random memos of similar
sources in the standard style, and 60,000 random keys on terminals of 4 to 50 rows. I also tried links,
a file cut short or deleted while in use, two copies on one memo, signals and a closed terminal. Nothing
panicked, and no work was lost without a warning. A memo of 1,000 similar sources and 5,000 footnotes
opens and exports in under a second.

### Bugs, worst first

1. **A short citation can be exactly the title of a different source.**
   - Input: in the standard style, add two CBO reports. One is "Budget and Economic Outlook", 2023,
     with the short title "February Outlook". The other is "Budget and Economic Outlook: An Update",
     2024, with none. Cite the update, then the first report, then the update at page 4.
   - Right: note 3 shows that it means the update, as by its subtitle or its year. SPEC.md says that
     short citations are unambiguous, and that sources with similar titles are distinguished.
   - Got: note 3 sends the reader to the report in note 2, with no warning.

         1. CBO, Budget and Economic Outlook: An Update (2024).
         2. CBO, Budget and Economic Outlook (2023).
         3. CBO, Budget and Economic Outlook, 4.

   - A like case needs no typed short title. Beside CBO's "Federal Support for Water Infrastructure",
     its "Federal Support for Water Infrastructure in Rural Areas" is cited as `CBO, Federal Support
     for Water, 4.`, which fits both.

2. **An omitted field can leave its period behind.**
   - Input: set a report's full pattern to `{body}, *{title}*, <{pages} *et seq*.>, {year}.`, and cite
     the CBO report "Outlook", 2023, with no pages.
   - Right: `CBO, Outlook, 2023.`, as it is with `*et seq.*`. Rule 4 in NOTES.md says that an omitted
     field leaves no stray punctuation, whatever the house style.
   - Got: `CBO, Outlook., 2023.` Likewise, the pattern `{number} ({session} *Sess*.), {year}, {pages}.`
     gives `H.R. 1., 2023.` for a bill with no session.

3. **"Id." and "Ibid." lose their period before a remark or a semicolon, if that period is upright.**
   - Input: set the repeated pattern to `*Id*. at {pages}.`, and cite "Outlook" at page 4 in four
     footnotes. Give the third the remark "noting gaps", and the fourth a second citation.
   - Right: `Id. (noting gaps).` and `Id.; CBO, Water (2023).`, as with `*Id.* at {pages}.`. README.md
     says that only the period that ends the pattern is lost, and that an abbreviation keeps its own.
   - Got: note 2 is `Id.`, but 3 is `Id (noting gaps).` and 4 is `Id; CBO, Water (2023).` The pattern
     `*Ibid*., {pages}.` does the same.

### For the owner to decide

Each of these is a gap or a rule that README.md or NOTES.md names.

- Both open questions in NOTES.md stand. The ticket's case 2 prints `But see ibid., 12`. The second
  question has a likelier example: enter a hearing with and without the witness Jane Smith, and give
  the one without her the remark "statement of Jane Smith". They become 2023a and 2023b everywhere.
- A period after a word doesn't end its clause, so the word goes with a field in the next sentence.
  `{version} version. {url}.` loses "version" when there's no URL, and `{witness} testifying. {url}.`
  keeps "testifying." when there's a URL and no witness. Should only an abbreviation reach across?
- Two versions of a bill aren't named in their short citations if the bill is spelled two ways. They
  are `HB 0012` and `HB 12`, or `S.B. 1 (88th Leg.)` and `S.B. 1 (Eighty-eighth Legislature)`. Should
  those match, or bring a warning?
- Every author is read as "Last, First". So "Mathematica, Inc." prints as `Inc. Mathematica`, and
  "Smith, Jane; et al." as `Jane Smith and et al.` Should there be a way to keep a name as it's typed?
- A web address counts as an abbreviation. A pattern that ends in `available at Congress.gov.` gives
  `Congress.gov.;` and `Congress.gov. (remark).` Should that period go?
- With two copies on one memo, the second to save shows "Not saved", and prints its memo when it's
  quit. If its terminal is closed instead, that work is gone. Should it go to another file?
