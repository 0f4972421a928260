// Opens a very large memo in the built program, PROGRAM, on a terminal of its own. It then cites a
// new source, moves that footnote to the front, gives it a second citation with a remark, and
// checks the notes that are written.
import exec
import io
import net
import settings
import tasks
import extra/tui

// Plays the program's output on `screen`, which is a terminal emulator, until that shows `text`.
fn wait_for(terminal: net.Conn, edit screen: tui.Pane, text: Str) {
  while not screen.frame(0).text().contains(text) {
    output = tasks.limit_waits(60s, () => terminal.next()) catch _ { none }
    _ = screen.push(output else panic("it didn't show {text}, but {screen.frame(0).text()}"))
  }
}

// Five hundred bills in two versions each, which are cited five times over.
fn large_memo() -> Text {
  sources = List.filled_by(1000, index => {
    `{"kind":"bill","fields":{"number":"H.R. #","legislature":"118th Cong.","version":"@","year":"2023"}}`
      .replace("#", "{index / 2 + 1}")
      .replace("@", if index % 2 == 0 { "introduced" } else { "enrolled" })
  })

  footnotes = List.filled_by(5000, at => "\{\"source\":{at % 1000 + 1},\"pages\":\"§ {at + 1}\"}")
  `{"sources":[` + sources.join(",") + `],"footnotes":[` + footnotes.join(",") + `],"style":{}}`
}

fn check_file(path: Path, passages: [Str]) {
  contents = io.read_text(path)
  for passage in passages {
    if not contents.contains(passage) { panic("{path} lacks {passage}") }
  }
}

fn main() {
  io.save("memo.json", large_memo())
  program = settings.program("PROGRAM") else panic("PROGRAM isn't set")
  options = exec.Start {
    input: :terminal,
    output: :terminal,
    rows: 24,
    columns: 80,
    input_permit: exec.any_input(),
  }

  :started(child) = exec.start("{program} memo.json", options) else panic("it didn't start")
  terminal = Exec.stream(child, :input) else panic("it has no terminal")
  var screen = tui.Pane.new(80, 24, 0)
  wait_for(terminal, edit screen, "Sources")
  terminal.add("arCBO\t\tOutlook\t\t\t2024\x13".bytes)
  wait_for(terminal, edit screen, "1001 Report")
  terminal.add("2aoutlook\r4\rm1\rc500 enrolled\x14\r§ 2\x12(same)\r4t".bytes)
  wait_for(terminal, edit screen, "Wrote memo-notes.txt")
  terminal.add("q".bytes)

  // Read to the end, since it can't end while the terminal's buffer is full.
  while tasks.limit_waits(60s, () => terminal.next()) is not none {}
  if not exec.wait_for_end(child) is :exited(0) { panic("it didn't end cleanly") }

  check_file("memo.json", ["Outlook"])
  check_file("memo-notes.txt", [
    "\n1. CBO, Outlook (2024), 4; see H.R. 500, 118th Cong. (enrolled, 2023), § 2 (same).\n",
    "\n1001. H.R. 500 (enrolled), § 1000.\n",
    "\n2. H.R. 1, 118th Cong. (introduced, 2023), § 1.\n",
    "\n5001. H.R. 500 (enrolled), § 5000.\n",
    "\nH.R. 9, 118th Cong. (introduced, 2023).\nH.R. 10, 118th Cong. (enrolled, 2023).\n",
  ])
}
