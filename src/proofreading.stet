// What a proofreader would call stray punctuation in a finished text. This knows nothing of
// patterns, and is only used in claims.

// What the text so far ends in. A `gap` is its start, a space or an opening mark.
pub type Place = gap | word | full_stop | pause | stray

pub spec fn ends_word(place: Place) -> Bool { place is :word | :full_stop }

pub spec fn is_closing_quote(char: Int) -> Bool { char == '”' or char == '’' or char == '»' }
pub spec fn is_straight_quote(char: Int) -> Bool { char == '"' or char == '\'' }

pub spec fn after_char(place: Place, char: Int) -> Place {
  if place is :stray { return :stray }
  if char == '(' or char == '[' or char == '“' or char == '‘' or char == '«' { return :gap }
  if is_straight_quote(char) { return place }

  // A closing quote doesn't hide what's before it, so “Water,”. is as stray as Water,. is.
  if is_closing_quote(char) {
    return if place is :gap { :stray } else { place }
  }

  if char == ' ' {
    return if place is :gap { :stray } else { :gap }
  }

  if char == '.' {
    return if place is :word { :full_stop } else { :stray }
  }

  if char == '?' or char == '!' {
    return if ends_word(place) { :full_stop } else { :stray }
  }

  if char == ',' or char == ';' or char == ':' {
    return if ends_word(place) { :pause } else { :stray }
  }

  if char == ')' or char == ']' {
    return if ends_word(place) { :word } else { :stray }
  }

  :word
}

pub spec fn after(place: Place, chars: [Int]) -> Place {
  last = chars.last() else return place
  after_char(after(place, chars[..chars.size - 1]), last)
}

// The text has no stray punctuation, and none is left hanging at either end.
pub spec fn is_clean(text: [u8]) -> Bool { ends_word(after(:gap, utf8_chars(text))) }

// The punctuation could follow a word, as ", " can and ",," can't. It has no quotation marks.
pub spec fn can_follow_word(punctuation: [u8]) -> Bool {
  after(:word, utf8_chars(punctuation)) is not :stray and every char in utf8_chars(punctuation) {
    not is_closing_quote(char) and not is_straight_quote(char)
  }
}

// The punctuation could end a text, as "." can and ", " can't.
pub spec fn can_end_text(punctuation: [u8]) -> Bool {
  can_follow_word(punctuation) and ends_word(after(:word, utf8_chars(punctuation)))
}

// The punctuation could follow any clean text, even one that ends in "U.S.", as "; " can.
pub spec fn can_join(punctuation: [u8]) -> Bool {
  after(:word, utf8_chars(punctuation)) is not :stray
    and after(:full_stop, utf8_chars(punctuation)) is not :stray
}

// Whatever reads well after `other` reads as well after `place`.
pub spec fn allows_as_much(place: Place, other: Place) -> Bool {
  place == other or other is :stray or (other is :gap and place is not :stray) or place is :word
}

pub proof fn reads_on(place: Place, first: [Int], second: [Int]) {
  claim after(place, first + second) == after(after(place, first), second)
}

pub proof fn never_recovers(place: Place, start: [Int], whole: [Int]) {
  claim if start.is_prefix_of(whole) and after(place, start) is :stray {
    after(place, whole) is :stray
  }
}

proof fn reads_as_well(place: Place, other: Place, chars: [Int]) {
  require allows_as_much(place, other)
  claim allows_as_much(after(place, chars), after(other, chars))
}

pub proof fn can_stand_anywhere(place: Place, text: [u8]) {
  claim if is_clean(text) and place is not :stray { ends_word(after(place, utf8_chars(text))) }

  if place is not :stray { reads_as_well(place, :gap, utf8_chars(text)) }
}

pub proof fn joins_cleanly(first: [u8], separator: [u8], second: [u8]) {
  require is_utf8(first), is_utf8(separator)
  claim if is_clean(first) and can_join(separator) and is_clean(second) {
    is_clean(first + separator + second)
  }

  reads_on(:gap, utf8_chars(first), utf8_chars(separator))
  reads_on(:gap, utf8_chars(first + separator), utf8_chars(second))
  can_stand_anywhere(after(:gap, utf8_chars(first + separator)), second)
}

pub proof fn encloses_cleanly(first: [u8], inner: [u8], stop: [u8]) {
  require is_utf8(first), is_utf8(inner), stop == "".bytes or stop == ".".bytes
  claim if is_clean(first) and is_clean(inner) {
    is_clean(first + " (".bytes + inner + ")".bytes + stop)
  }

  joins_cleanly(first, " (", inner)
  reads_on(:gap, utf8_chars(first + " (".bytes + inner), utf8_chars(")".bytes + stop))
}

// The definitions accept what a citation needs, and refuse what an omitted field could leave.
pub proof fn examples() {
  claim is_clean("“Who Pays?,” 118th Cong. (n.d.), § 2.")
  claim can_follow_word(", ")
    and can_follow_word(". ")
    and can_follow_word(": ")
    and can_follow_word("; ")
    and can_follow_word(" ")
  claim can_end_text(".") and can_end_text("")
  claim not is_clean(", a")
    and not is_clean("a,")
    and not is_clean("a, , b")
    and not is_clean("a  b")
  claim not is_clean("a..")
    and not is_clean("a?.")
    and not is_clean("“a,”.")
    and not is_clean("“a.”.")
  claim not is_clean("a ()")
    and not is_clean("a “”")
    and not is_clean("(a,) b")
    and not is_clean("(, a)")
}
