// The notes and the bibliography as a file, to be copied into the memo itself.
import markup
import ./document { Document }
import ./typeset { Line }

pub table Format | extension: Str {
  text           | "txt"
  html           | "html"
}

pub fn encode(written: Document, format: Format) -> Text {
  match format {
    :text => as_text(written)
    :html => as_html(written).text()
  }
}

fn as_text(written: Document) -> Text {
  var text = "Notes\n\n"
  for at, note in written.notes { text += "{at + 1}. {note.line.plain()}\n" }
  text += "\nBibliography\n\n"
  for entry in written.bibliography { text += "{entry.line.plain()}\n" }
  text
}

// Unlike plain text, this keeps its italics when a word processor opens it.
fn as_html(written: Document) -> Html {
  var notes = List<Html>(), entries = List<Html>()
  for note in written.notes { notes.push("<li>{spans_as_html(note.line)}</li>\n") }
  for entry in written.bibliography { entries.push("<p>{spans_as_html(entry.line)}</p>\n") }

  """
    <!doctype html>
    <meta charset="utf-8">
    <title>Notes and bibliography</title>
    <style>p \{ margin-left: 2em; text-indent: -2em }</style>
    <h2>Notes</h2>
    <ol>
    {notes}</ol>
    <h2>Bibliography</h2>
    {entries}
    """
}

fn spans_as_html(line: Line) -> List<Html> {
  var parts = List<Html>()
  for span in line.spans {
    parts.push(if span.is_italic { "<i>{span.text}</i>" } else { "{span.text}" })
  }

  parts
}
