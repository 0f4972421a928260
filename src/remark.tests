test parse {
  "(urging   grants);"  => "urging grants"
  " : urging\ngrants, " => "urging grants"
  "( urging grants, )"  => "urging grants"
  "(amending § 4(b))"   => "amending § 4(b)"
  "(a) and (b)"         => "(a) and (b)"
  "((a) and (b))"       => "(a) and (b)"
  "((a))"               => "(a)"
  "((a)"                => "((a)"
  "(a))"                => "(a))"
  "(same)."             => "(same)."
  "asking who pays?"    => "asking who pays?"
}

const blanks = ["", " ", ",", ";", ":", "\t", "\n", "\u{a0}", "\u{200b}", "\u{200d}"]

test "blanks and stops make no remark, with or without parentheses" (choices: [u8; 6]) {
  parts = choices.map(choice => blanks[choice % blanks.size])
  expect parse(parts.join("")) == ""
  expect parse("{parts[..2].join("")}({parts[2..4].join("")}){parts[4..].join("")}") == ""
}

test "a remark is the same when it's entered again" (text: Text) {
  for wrapping in ["_", "(_)", "((_))", "( (_), )", "(((_)))", "(_)(_)", "((_)", "(_))"] {
    remark = parse(wrapping.replace("_", text))
    expect parse(as_typed(remark)) == remark
  }
}
