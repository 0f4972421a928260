# Notes

## Open questions
- Can one footnote cite several sources? The spec doesn't say. For now each cites one.
- Does the bibliography list a source that no footnote cites? For now it doesn't.
- Is the house style shared by the whole library? For now each memo keeps its own, so that a change
  of style never alters a memo that's finished.

## Rules that must always hold
1. Two different sources never share a short citation.
2. Different versions of a bill remain different sources.
3. The first mention of a source is always in full, even after reordering.
4. An omitted optional field leaves no stray punctuation, whatever the house style.
5. "Ibid." never sends the reader to the wrong source or the wrong page.
6. The bibliography is sorted, and lists each cited source once.
7. A footnote keeps its source and its pages when anything else is moved or deleted.
