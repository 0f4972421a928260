// Turns a filled pattern into the text that a reader sees.
import unicode
import ./layout { Values }
import ./pattern { Marks, Pattern }

pub data Span { text: Text, is_italic: Bool }

// A finished citation.
pub data Line { spans: List<Span> }

pub fn Line.plain(self) -> Text { @spans.map(span => span.text[..]).join("") }

pub fn render(pattern: Pattern, values: Values) -> Line {
  var writer = Writer {}
  for token in layout.fill(pattern.items, values) {
    match token {
      :text(text) => writer.write(text)
      :separator(separator) => writer.punctuate(separator)
      :open(marks) => writer.open(marks)
      :close(marks, tucks) => writer.close(marks, tucks)
    }
  }

  if not writer.spans.is_empty() { writer.punctuate(pattern.ending) }
  Line { spans: writer.spans }
}

type Writer {
  spans: List<Span> = [],
  // Italics within italics are upright, so each mark flips this.
  is_italic: Bool = false,
  // Closing marks that are held back, in case a comma or a period has to go inside them.
  waiting_to_close: List<Marks> = [],
}

fn Writer.write(edit self, text: Str) {
  if text.is_empty() { return }
  if edit @spans.last() is some(span) and span.is_italic == @is_italic {
    span.text += text
  } else {
    @spans.push(Span { text, is_italic: @is_italic })
  }
}

fn Writer.open(edit self, marks: Marks) {
  if marks is :italics { @is_italic = not @is_italic }
  if marks.is_printed { @write("{marks.opener}") }
}

fn Writer.close(edit self, marks: Marks, tucks: Bool) {
  // A mark that isn't printed doesn't come between a quote and the comma that goes inside it.
  waits = tucks or not (marks.is_printed or @waiting_to_close.is_empty())
  @waiting_to_close.push(marks)
  if not waits { @close_waiting() }
}

fn Writer.close_waiting(edit self) {
  for marks in replace(edit @waiting_to_close, []) {
    if marks is :italics { @is_italic = not @is_italic }
    if marks.is_printed { @write("{marks.closer}") }
  }
}

fn Writer.punctuate(edit self, separator: Str) {
  var is_first = true
  for char in separator.chars {
    if not @goes_inside(char) { @close_waiting() }
    if not (is_first and char == '.' and @ends_sentence()) { @write("{char}") }
    is_first = false
  }

  @close_waiting()
}

// A comma can end a quotation, but it would be stray before a closing parenthesis.
fn Writer.goes_inside(self, char: Char) -> Bool {
  char == '.'
    or (char == ',' and not @waiting_to_close.any(marks => marks is :parentheses | :brackets))
}

// Whether another period would be one too many, as after "Cong." or “Who Pays?”.
fn Writer.ends_sentence(self) -> Bool {
  for span in reverse @spans {
    (unquoted, _) =
      unicode.split_suffix_where(span.text, char => char is '”' | '’' | '"' | '\'' | '»')
    if unquoted.bytes.last() is some(last) { return last is '.' | '?' | '!' }
  }

  false
}
