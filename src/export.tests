import ./helpers { memo_of, sample_with }

fn exported(format: Format) -> Text {
  report = sample_with(:report, [(:title, "R&D <Today>")])
  encode(document.write(memo_of([report], [(0, "4"), (0, "9")])), format)
}

test "plain text has the numbered notes, and then the bibliography" {
  expect exported(:text) == """
    Notes

    1. Budget Office, R&D <Today> (2022), 4.
    2. Ibid., 9.

    Bibliography

    Budget Office. R&D <Today>. 2022.

    """
}

test "HTML keeps the italics, and escapes what was typed" {
  html = exported(:html)
  expect html.contains("<li>Budget Office, <i>R&amp;D &lt;Today&gt;</i> (2022), 4.</li>")
  expect html.contains("<p>Budget Office. <i>R&amp;D &lt;Today&gt;</i>. 2022.</p>")
}
