import ./helpers { sample_with }
import ./samples

expect tidy("  Water \t Rights,\n") == "Water Rights"
expect tidy("118th Cong.") == "118th Cong."
expect tidy("Wa\u{ad}ter\u{a0}\x1bRights\u{200b}") == "Water Rights"
expect tidy(" ,; \u{200d}") == ""

test "a type asks for every field that it requires" {
  kind = each(Kind.all)
  expect Field.all.all(field => not is_required(kind, field) or kind.fields().has(field))
}

test "a source can be cited with all of its optional fields or with none" {
  kind = each(Kind.all)
  expect kind.fields().all(field => samples.complete(kind).has(field))
  expect samples.complete(kind).problem() is none and samples.minimal(kind).problem() is none
}

test "each type requires what's needed to find the document" {
  expect Kind.all.map(kind => kind.fields().filter(field => is_required(kind, field))) == [
    [:number, :legislature, :version, :year],
    [:title, :committee, :year],
    [:body, :title, :year],
    [:title, :journal, :year],
  ]
}

test "a bill needs its version" {
  expect sample_with(:bill, [(:version, " ")]).problem() == :missing(:version)
}

test "a year has four digits, or says that there's no date" {
  expect sample_with(:report, [(:year, "n.d.")]).problem() is none
  expect sample_with(:report, [(:year, each("23", "2023a", "-202"))]).problem() == :bad_year
}

test "another version is another document, but other capitals or another short title aren't" {
  bill = samples.minimal(:bill)
  expect not bill.is_same_document(sample_with(:bill, [(:version, "enrolled")]))
  expect bill.is_same_document(sample_with(:bill, [
    (:number, "h.r. 1234"),
    (:short_title, "Water"),
  ]))
}
