import ./helpers {
  bill_and_report, cite, memo_of, remarked_cites, sample_with, smith, string_cites,
}
import ./memo { Position }

fn exported(format: Format) -> Text {
  report = sample_with(:report, [(:title, "R&D <Today>")])
  encode(document.write(memo_of([report], [[cite(0, "4")], [cite(0, "9")]])), format)
}

test "plain text has the numbered notes, and then the bibliography" {
  expect exported(:text) == """
    Notes

    1. Budget Office, R&D <Today> (2022), 4.
    2. Ibid., 9.

    Bibliography

    Budget Office. R&D <Today>. 2022.

    """
}

test "HTML keeps the italics, and escapes what was typed" {
  html = exported(:html)
  expect html.contains("<li>Budget Office, <i>R&amp;D &lt;Today&gt;</i> (2022), 4.</li>")
  expect html.contains("<p>Budget Office. <i>R&amp;D &lt;Today&gt;</i>. 2022.</p>")
}

test "both formats have every note in order, and then every entry in order" {
  written =
    document.write(bill_and_report([[cite(0)], [cite(1, "4")], [cite(1, "4")], [cite(0, "§ 2")]]))
  bill = "H.R. 1234, 118th Cong. (as introduced, 2023)."
  expect encode(written, :text).lines()[2..] == [
    "1. {bill}",
    "2. Budget Office, Outlook (2022), 4.",
    "3. Ibid.",
    "4. H.R. 1234, § 2.",
    "",
    "Bibliography",
    "",
    "Budget Office. Outlook. 2022.",
    bill,
  ]
  expect encode(written, :html).contains("""
    <ol>
    <li>{bill}</li>
    <li>Budget Office, <i>Outlook</i> (2022), 4.</li>
    <li>Ibid.</li>
    <li>H.R. 1234, § 2.</li>
    </ol>
    <h2>Bibliography</h2>
    <p>Budget Office. <i>Outlook</i>. 2022.</p>
    <p>{bill}</p>
    """)
}

test "a footnote's citations are one item, in which the house's signals keep their italics" {
  var memo = string_cites()
  memo.style.set(:repeated, `*Id.* at {pages}.`)
  memo.style.set(:signal(:see), "*see*")
  written = document.write(memo)
  rest = "at § 3; but see H.R. 1, 118th Cong. (as introduced, 2023), § 3."
  expect encode(written, :text).contains("\n3. See id. {rest}\n")
  expect encode(written, :text).contains("\n7. Id.; Smith, “Lead Pipes.”\n")
  expect encode(written, :html).contains("<li><i>See</i> <i>id.</i> {rest}</li>")
}

test "a remark is upright and as it's typed, even after a citation that ends in italics" {
  var memo = remarked_cites()
  memo.replace_cite(Position { footnote: 4 }, cite(smith, remark: `*costs* <b> {pages} & fees`))
  memo.style.set(:repeated, `*Ibid.*, *{pages}.*`)
  written = document.write(memo)
  expect encode(written, :text).lines().has(`5. Smith, “Lead Pipes” (*costs* <b> {pages} & fees).`)

  html = encode(written, :html)
  expect html.contains(`<li>Smith, “Lead Pipes” (*costs* &lt;b&gt; {pages} &amp; fees).</li>`)
  expect html.contains("<li><i>Ibid.</i> (noting gaps).</li>")
}
