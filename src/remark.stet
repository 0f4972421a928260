// The few words that can follow a citation in parentheses, to say why it's there.
import ./source { tidy }

// Returns what prints between the parentheses, which is empty if there's no remark.
pub fn parse(typed: Str) -> Text {
  line = tidy(typed)
  if inside_parentheses(line) is some(inside) { tidy(inside) } else { line }
}

// Returns a text that `parse` reads as this remark, so that it loses no parentheses of its own when
// it's saved or edited.
pub fn as_typed(remark: Str) -> Text {
  if inside_parentheses(remark) is none { remark } else { "({remark})" }
}

// Returns none unless one pair encloses all of the text, which "(a) and (b)" only seems to have.
fn inside_parentheses(text: Str) -> Str? {
  inside = try (try text.strip_prefix("(")).strip_suffix(")")
  var depth = 0
  for byte in inside.bytes {
    if byte == '(' { depth += 1 }
    if byte == ')' { depth -= 1 }
    if depth < 0 { return none }
  }

  if depth == 0 { inside } else { none }
}
