// The quotation marks of a field that's printed inside a pattern's double quotes.
import ./characters { is_alphanumeric }
import ./proofreading { Place, after, after_char, is_clean, is_straight_quote }

// If the field ends in a pair of quotes, `text` stops before the last ’ and `is_left_open`, so that
// a comma or a period can go inside.
pub data Nested { text: Text, is_left_open: Bool }

spec fn Nested.chars(self) -> List<Int> {
  utf8_chars(@text) + if @is_left_open { [Int('’')] } else { [] }
}

spec fn is_double(char: Int) -> Bool { char == '"' or char == '“' or char == '”' }

// Makes each pair of double quotes single.
pub fn nest(field: Str) -> Nested {
  // Every character stays as it is, unless it's a double quote that becomes a single one.
  spec typed = utf8_chars(field)
  claim result.chars().size == typed.size
  claim every at, char in result.chars() {
    char == typed[at] or (is_double(typed[at]) and (char == '‘' or char == '’'))
  }

  claim if result.is_left_open { result.text != "" and is_double(typed[typed.size - 1]) }
  claim if is_clean(field) { is_clean(result.text) }

  chars = field.char_list()
  var shown = with_single_pairs(chars)
  proof reads_the_same(typed, points(shown), typed.size)
  is_left_open = shown.size > 1 and shown.last() == '’' and chars.last() != '’'
  if is_left_open { _ = shown.pop() }
  Nested { text: text_of(shown), is_left_open }
}

spec fn points(chars: [Char]) -> List<Int> { chars.map(char => Int(char)) }

fn text_of(chars: [Char]) -> Text {
  claim utf8_chars(result) == points(chars)

  var text = ""
  for at, char in chars {
    invariant utf8_chars(text) == points(chars[..at])

    text.push_char(char)
  }

  text
}

// A straight quote after a digit may mean inches, as in “The 12" Main”. So it's left to a second
// round, and closes only what no other quote has.
fn with_single_pairs(chars: [Char]) -> List<Char> {
  claim is_requoted(points(chars), points(result))

  roles = roles_in(chars)
  var shown = copy chars
  for is_second_round in [false, true] {
    var open = List<Size>()
    for at, role in roles {
      invariant every start in open { start < chars.size and can_open(points(chars), start) }

      if shown[at] != chars[at] { continue }
      may_close = if is_second_round { role is :inches } else { role is :closes | :either }
      if may_close and open.pop() is some(start) {
        shown[start] = '‘'
        shown[at] = '’'
      } else if role is :opens | :either {
        open.push(at)
      }
    }
  }

  shown
}

type Role = not_a_quote | opens | closes | either | inches

// Only what's on each side of a straight quote says which way it faces.
fn roles_in(chars: [Char]) -> List<Role> {
  claim result.size == chars.size
  claim every at, role in result {
    (role is not :opens | :either or can_open(points(chars), at))
      and (role is not :closes | :either | :inches or can_close(points(chars), at))
  }

  var roles = List<Role>(), previous = ' '
  for at, char in chars {
    invariant place_at(points(chars), at) is :stray
      or (place_at(points(chars), at) is :gap) == is_gap(previous)

    roles.push(match char {
      '“' => :opens
      '”' => :closes
      '"' => straight_role(previous, chars.get(at + 1))
      else => :not_a_quote
    })

    if char is not '"' | '\'' { previous = char }
  }

  roles
}

fn straight_role(previous: Char, next: Char?) -> Role {
  if is_gap(previous) { return :opens }
  if previous.is_digit() { return :inches }
  if next is some(char) and can_start_quotation(char) {
    if previous is '-' | '–' | '—' | '/' | ':' { return :opens }
    if is_alphanumeric(char) { return :either }
  }

  :closes
}

fn is_gap(char: Char) -> Bool { char is ' ' | '(' | '[' | '“' | '‘' | '«' }

fn can_start_quotation(char: Char) -> Bool {
  char is not ' ' | '.' | ',' | ';' | ':' | '?' | '!' | ')' | ']' | '”' | '’' | '»' | '"' | '\''
}

spec fn place_at(chars: [Int], at: Int) -> Place { after(:gap, chars[..at]) }

// A word or an opening mark reads the same, whatever is before it.
spec fn starts_afresh(chars: [Int], at: Int) -> Bool {
  at < chars.size and not is_straight_quote(chars[at]) and after_char(:gap, chars[at]) is not :stray
}

// A quote that's curled this way round adds no stray punctuation.
spec fn can_open(chars: [Int], at: Int) -> Bool {
  chars[at] == '“'
    or (chars[at] == '"' and (place_at(chars, at) is :gap | :stray or starts_afresh(chars, at + 1)))
}

spec fn can_close(chars: [Int], at: Int) -> Bool {
  chars[at] == '”' or (chars[at] == '"' and place_at(chars, at) is not :gap)
}

spec fn is_requoted(typed: [Int], shown: [Int]) -> Bool {
  shown.size == typed.size and every at, char in shown {
    char == typed[at]
      or (char == '‘' and can_open(typed, at))
      or (char == '’' and can_close(typed, at))
  }
}

// A proofreader is in the same place in both texts, except just after a quote that now opens.
proof fn reads_the_same(typed: [Int], shown: [Int], at: Int) {
  require is_requoted(typed, shown), 0 <= at <= typed.size
  claim place_at(typed, at) is :stray
    or place_at(shown, at) == place_at(typed, at)
    or (place_at(shown, at) is :gap and starts_afresh(typed, at))

  if at > 0 { reads_the_same(typed, shown, at - 1) }
}
