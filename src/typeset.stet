// Turns a filled pattern into the text that a reader sees.
import ./layout { Token, Values }
import ./pattern { Marks, Pattern, is_in_items, is_unquoted_in_items }
import ./proofreading {
  Place, after, allows_as_much, can_end_text, can_follow_word, ends_word, is_clean,
}
import ./quotes

pub data Span { text: Text, is_italic: Bool }

pub spec fn text_of(spans: [Span]) -> [u8] {
  claim is_utf8(result)

  spans.map(span => span.text[..]).join("")
}

proof fn texts_add_up(first: [Span], second: [Span]) {
  claim text_of(first + second) == text_of(first) + text_of(second)
}

// A finished citation.
pub data Line { spans: List<Span> }

pub fn Line.plain(self) -> Text {
  claim result.bytes == text_of(@spans)

  @spans.map(span => span.text[..]).join("")
}

// Whether the line has this text in it, just as it is.
pub spec fn Line.prints_exactly(self, text: Str) -> Bool { text_of(@spans).contains(text) }

// The same, apart from any double quotes that are made single.
pub spec fn Line.prints(self, text: Str) -> Bool {
  @prints_exactly(text) or @prints_exactly(quotes.nest(text).text)
}

pub spec fn Line.starts_with(self, start: Line) -> Bool {
  text_of(start.spans).is_prefix_of(text_of(@spans))
}

// The line has some text, and no stray punctuation.
pub spec fn Line.is_clean(self) -> Bool { is_clean(text_of(@spans)) }

// A pattern prints nothing if it has only fields, and all of them are omitted.
pub spec fn Line.is_clean_or_empty(self) -> Bool { @spans.is_empty() or @is_clean() }

pub fn Line.add_upright(edit self, text: Str) {
  claim @spans == old @spans + [Span { text, is_italic: false }]
  claim text_of(@spans) == text_of(old @spans) + text.bytes

  @spans.push(Span { text, is_italic: false })
}

pub fn join(lines: [Line], separator: Str) -> Line {
  claim text_of(result.spans) == lines.map(line => text_of(line.spans)).join(separator)

  // Joining adds no stray punctuation.
  spec starts_clean = proofreading.can_join(separator) and every line in lines { line.is_clean() }
  claim if starts_clean and lines.size > 0 { result.is_clean() }

  var spans = List<Span>()
  for at, line in lines {
    invariant text_of(spans) == lines[..at].map(done => text_of(done.spans)).join(separator)

    proof proofreading.joins_cleanly(text_of(spans), separator, text_of(line.spans))
    spec before = text_of(spans)
    if at > 0 { spans.push(Span { text: separator, is_italic: false }) }
    prove text_of(spans) == if at > 0 { before + separator.bytes } else { [] }
    proof texts_add_up(spans, line.spans)
    spans.extend(line.spans)
  }

  Line { spans }
}

spec fn printed(marks: Marks, mark: Char) -> List<Int> {
  if marks.is_printed { [Int(mark)] } else { [] }
}

spec fn spelling(token: Token) -> List<Int> {
  match token {
    :text(text) | :separator(text) => utf8_chars(text)
    :inner_quote => [Int('’')]
    :outer_period => [Int('.')]
    :open(marks) => printed(marks, marks.opener)
    :close(marks, _) => printed(marks, marks.closer)
  }
}

spec fn spelled(tokens: [Token]) -> List<Int> { tokens.flat_map(token => spelling(token)) }

spec fn without_stops(chars: [Int]) -> List<Int> {
  chars.filter(char => char != ',' and char != '.')
}

pub fn render(pattern: Pattern, values: Values) -> Line {
  // Whichever fields are omitted, the text has no stray punctuation unless some was typed into a
  // value or into the pattern.
  spec starts_clean = layout.is_clean_pattern(pattern) and layout.has_clean_values(values)
  claim if starts_clean { result.is_clean_or_empty() }

  // Each field that's given is printed, and outside double quotes it's just as it's stored.
  claim every wanted, value in values {
    if is_in_items(pattern.items, wanted) { result.prints(value) }
  }

  claim every wanted, value in values {
    if is_unquoted_in_items(pattern.items, wanted) { result.prints_exactly(value) }
  }

  claim if pattern.items.is_empty() { result.spans.is_empty() }

  // Commas and periods apart, the text is just what the layout kept, in order, and then the ending.
  claim if layout.fill(pattern.items, values) returns kept {
    if kept.is_empty() {
      result.spans.is_empty()
    } else {
      without_stops(utf8_chars(result.plain()))
        == without_stops(spelled(kept) + utf8_chars(pattern.ending))
    }
  }

  tokens = layout.fill(pattern.items, values)
  var writer = Writer {}
  for at, token in tokens {
    invariant has_every_text(text_of(writer.spans), tokens[..at])
    invariant writer.so_far() == without_stops(spelled(tokens[..at]))
    invariant writer.waiting_to_close.is_empty()
      or (at > 0 and tokens[at - 1] is :inner_quote | :close(_, _))

    invariant if starts_clean {
      if at > 0 and layout.ends_content(tokens[at - 1]) {
        ends_word(writer.place())
      } else {
        writer.place() is not :stray
      }
    }

    prove spelled(tokens[..at + 1]) == spelled(tokens[..at]) + spelling(token)
    spec before = text_of(writer.spans)
    match token {
      :text(text) => writer.write(text)
      :inner_quote => writer.close(:single_quotes, tucks: true)
      :outer_period => {
        writer.is_italic = not writer.is_italic
        writer.punctuate(".")
        writer.is_italic = not writer.is_italic
      }
      :separator(separator) => writer.punctuate(separator)
      :open(marks) => writer.open(marks)
      :close(marks, tucks) => writer.close(marks, tucks)
    }

    proof loses_no_text(before, text_of(writer.spans), tokens[..at])
  }

  spec unended = text_of(writer.spans)
  if not tokens.is_empty() { writer.punctuate(pattern.ending) }
  proof loses_no_text(unended, text_of(writer.spans), tokens)
  Line { spans: writer.spans }
}

spec fn has_every_text(written: [u8], tokens: [Token]) -> Bool {
  every token in tokens {
    if token is :text(text) { written.contains(text) }
  }
}

// Without this lemma, the proof that `render` prints each field needs a long search.
proof fn loses_no_text(written: [u8], longer: [u8], tokens: [Token]) {
  require written.is_prefix_of(longer), has_every_text(written, tokens)
  claim has_every_text(longer, tokens)
}

type Writer {
  spans: List<Span> = [],
  // Italics within italics are upright, so each mark flips this.
  is_italic: Bool = false,
  // Closing marks that are held back, in case a comma or a period has to go inside them.
  waiting_to_close: List<Marks> = [],
  // Whether another period would be one too many, as after "Cong." or “Who Pays?”.
  ends_sentence: Bool = false,
}
  claim place_after(@spans) is :stray or @ends_sentence == (place_after(@spans) is :full_stop)

  // What's written is never taken back.
  claim every method { text_of(old @spans).is_prefix_of(text_of(@spans)) }

spec fn place_after(spans: [Span]) -> Place { after(:gap, utf8_chars(text_of(spans))) }

spec fn closers(waiting: [Marks]) -> List<Int> {
  waiting.flat_map(marks => printed(marks, marks.closer))
}

spec fn Writer.chars(self) -> List<Int> { utf8_chars(text_of(@spans)) }
spec fn Writer.place(self) -> Place { place_after(@spans) }

// Whether the marks that are waiting can be closed here.
spec fn Writer.can_close(self) -> Bool {
  @waiting_to_close.is_empty()
    or ends_word(@place())
    or (@place() is :pause
      and every marks in @waiting_to_close { marks is not :parentheses | :brackets })
}

// What's been written or is waiting, less the commas and periods, which may overtake a mark.
spec fn Writer.so_far(self) -> List<Int> { without_stops(@chars()) + closers(@waiting_to_close) }

fn Writer.write(edit self, text: Str) {
  claim text_of(@spans) == text_of(old @spans) + text.bytes and text_of(@spans).contains(text)
  claim @chars() == (old self).chars() + utf8_chars(text)
  claim @place() == after((old self).place(), utf8_chars(text))
  claim if is_clean(text) and (old self).place() is not :stray { ends_word(@place()) }

  spec start = @place()
  proof proofreading.reads_on(:gap, @chars(), utf8_chars(text))
  proof proofreading.can_stand_anywhere(start, text)

  if edit @spans.last() is some(span) and span.is_italic == @is_italic {
    span.text += text
  } else {
    @spans.push(Span { text, is_italic: @is_italic })
  }

  prove text_of(@spans) == text_of(old @spans) + text.bytes
  prove appears_at(text_of(@spans), text, text_of(old @spans).size)

  // The loop reads `text` as the proofreader does, and so keeps `ends_sentence` true to the spans.
  prove place_after(@spans) == after(start, utf8_chars(text))

  spec var done = List<Int>()
  for char in text.chars {
    // `done` is the part of `text` that's been read.
    invariant done + utf8_chars(_rest) == utf8_chars(text)
    invariant after(start, done) is :stray or @ends_sentence == (after(start, done) is :full_stop)

    spec done += [Int(char)]
    if char is not '”' | '’' | '"' | '\'' | '»' { @ends_sentence = char is '.' | '?' | '!' }
  }
}

fn Writer.put(edit self, char: Char) {
  claim @chars() == (old self).chars() + [Int(char)]
  claim @place() == proofreading.after_char((old self).place(), Int(char))

  @write("{char}")
}

fn Writer.open(edit self, marks: Marks) {
  claim @chars() == (old self).chars() + printed(marks, marks.opener)
  claim if (old self).place() is not :stray { @place() is not :stray }

  if marks is :italics { @is_italic = not @is_italic }
  if marks.is_printed { @put(marks.opener) }
}

fn Writer.close(edit self, marks: Marks, tucks: Bool) {
  claim @so_far() == (old self).so_far() + printed(marks, marks.closer)
  claim if ends_word((old self).place()) { ends_word(@place()) }

  // A mark that isn't printed doesn't come between a quote and the comma that goes inside it.
  waits = tucks or not (marks.is_printed or @waiting_to_close.is_empty())
  @waiting_to_close.push(marks)
  if not waits { @close_waiting() }
}

fn Writer.close_waiting(edit self) {
  claim @waiting_to_close.is_empty() and @so_far() == (old self).so_far()
  claim if (old self).can_close() {
    @place() == (old self).place() or (ends_word((old self).place()) and @place() is :word)
  }

  waiting = replace(edit @waiting_to_close, [])
  for at, marks in waiting {
    invariant without_stops(@chars()) == without_stops((old self).chars()) + closers(waiting[..at])

    if marks is :italics { @is_italic = not @is_italic }
    if marks.is_printed { @put(marks.closer) }
  }
}

fn Writer.punctuate(edit self, separator: Str) {
  claim @waiting_to_close.is_empty()
  claim @so_far() == (old self).so_far() + without_stops(utf8_chars(separator))
  spec fits = ends_word((old self).place()) and can_follow_word(separator)
  claim if fits { @place() is not :stray }
  claim if fits and can_end_text(separator) { ends_word(@place()) }

  spec var done = List<Int>()
  var is_first = true
  for char in separator.chars {
    invariant @so_far() + without_stops(utf8_chars(_rest))
      == (old self).so_far() + without_stops(utf8_chars(separator))

    invariant done + utf8_chars(_rest) == utf8_chars(separator) and is_first == done.is_empty()
    invariant if fits {
      @can_close()
        and if is_first {
          ends_word(@place())
        } else {
          allows_as_much(@place(), after(:word, done))
        }
    }

    spec done += [Int(char)]
    proof proofreading.never_recovers(:word, done, utf8_chars(separator))
    if not @goes_inside(char) { @close_waiting() }
    if not (is_first and char == '.' and @ends_sentence) { @put(char) }
    is_first = false
  }

  @close_waiting()
}

// A comma can end a quotation, but it would be stray before a closing parenthesis.
fn Writer.goes_inside(self, char: Char) -> Bool {
  char == '.'
    or (char == ',' and not @waiting_to_close.any(marks => marks is :parentheses | :brackets))
}
