import ./helpers { cite, memo_of, sample_with }
import ./samples
import ./source { Kind }

test "each version of a bill is a source of its own" {
  memo = memo_of([samples.minimal(:bill), sample_with(:bill, [(:version, "enrolled")])])
  expect memo.sources.map(bill => bill.get(:version)) == ["as introduced", "enrolled"]
}

test "two bills that differ only in their session are both accepted" {
  bills = ["1st Sess.", "2nd Sess."].map(session => sample_with(:bill, [(:session, session)]))
  expect memo_of(bills).sources == bills
}

test "any one detail makes another source, except the short title" {
  kind = each(Kind.all)
  for field in kind.fields() {
    var memo = memo_of([samples.complete(kind)]), changed = samples.complete(kind)
    changed.set(field, "1999")
    if field is :short_title {
      expect memo.add_source(changed) fails SourceRefusal.duplicate_of(0)
    } else {
      expect memo.add_source(changed) succeeds
    }
  }
}

test "a source that's incomplete or already entered is refused" {
  var memo = memo_of([samples.minimal(:bill), samples.minimal(:report)])
  expect memo.add_source(Source(:bill, [])) fails SourceRefusal.incomplete(:missing(:number))
  expect memo.add_source(samples.minimal(:report)) fails SourceRefusal.duplicate_of(1)
  expect memo.replace_source(1, samples.minimal(:bill)) fails SourceRefusal.duplicate_of(0)
}

test "a source that's being edited isn't a duplicate of itself" {
  var memo = memo_of([samples.minimal(:report)])
  memo.replace_source(0, sample_with(:report, [(:short_title, "Costs")]))
  expect memo.sources[0].get(:short_title) == "Costs"
}

test "editing a source leaves the others alone" {
  (bill, article) = (samples.minimal(:bill), samples.minimal(:article))
  var memo = memo_of([bill, samples.minimal(:report), article], [[cite(1, "4")]])
  memo.replace_source(1, samples.complete(:report))
  expect memo == memo_of([bill, samples.complete(:report), article], [[cite(1, "4")]])
}

test "editing or inserting a footnote leaves the others alone" {
  sources = [samples.minimal(:bill), samples.minimal(:report)]
  var memo = memo_of(sources, [[cite(0, "a")], [cite(0, "b")], [cite(0, "c")]])
  memo.replace_cite(Position { footnote: 1 }, Cite { source: 1, pages: "x" })
  memo.insert_footnote(2, Footnote { cites: [Cite { source: 1, pages: "y" }] })
  expect memo == memo_of(sources, [[cite(0, "a")], [cite(1, "x")], [cite(1, "y")], [cite(0, "c")]])
}

test "only an uncited source can be removed, and the footnotes keep theirs" {
  var memo = memo_of([samples.minimal(:bill), samples.minimal(:report)], [[cite(1, "4")]])
  expect memo.remove_source(1) fails StillCited { footnote: 0 }
  memo.remove_source(0)
  expect memo.sources[memo.footnotes[0].cites[0].source].kind == :report
}

test "a footnote can be moved either way" {
  var memo = memo_of([samples.minimal(:bill)], [[cite(0, "a")], [cite(0, "b")], [cite(0, "c")]])
  memo.move_footnote(0, 2)
  expect memo.footnotes.map(footnote => footnote.cites[0].pages) == ["b", "c", "a"]
  memo.move_footnote(1, 0)
  expect memo.footnotes.map(footnote => footnote.cites[0].pages) == ["c", "b", "a"]
}
