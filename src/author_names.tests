test "one author" {
  expect full_names("King, Martin Luther, Jr.") == "Martin Luther King Jr."
  expect inverted_names("King, Martin Luther, Jr.") == "King, Martin Luther, Jr."
  expect surnames("de la Cruz, Ana") == "de la Cruz"
  expect surnames("Editorial Board") == "Editorial Board"
}

test "several authors" {
  two = "Smith, Jane; Lee, Min"
  expect full_names(two) == "Jane Smith and Min Lee"
  expect inverted_names(two) == "Smith, Jane, and Min Lee"
  expect surnames(two) == "Smith and Lee"

  three = "{two}; Roy, Dev"
  expect full_names(three) == "Jane Smith, Min Lee, and Dev Roy"
  expect inverted_names(three) == "Smith, Jane, Min Lee, and Dev Roy"
  expect surnames(three) == "Smith et al."
}

test "a missing name leaves nothing behind" {
  expect full_names("") == "" and inverted_names("") == "" and surnames("") == ""
  expect inverted_names("Smith,; ; Lee") == "Smith and Lee"
}
