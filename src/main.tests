// These tests run the real main on a simulated machine.
import tasks
import extra/tui
import server/scenarios {
  HostProcess, becomes_true, main_host, read_file, run_command, start_command, write_file,
}
import ./helpers { cbo_report, cite, memo_of, remarked_notes, string_cite_notes }
import ./screens/driver { escape, interrupt, next_signal, save, to_remark }

fn start(path: Str = "memo.json") -> HostProcess {
  program = start_command(path, has_terminal: true)
  press(program, "", "Sources")
  program
}

fn screen(program: HostProcess) -> Text {
  var pane = tui.Pane.new(80, 24, 0)
  _ = pane.push(program.terminal_output().bytes)
  pane.frame(0).text()
}

// Types the keys, and waits for the screen to show the text.
fn press(program: HostProcess, keys: Str, expected: Str) {
  program.type_text(keys)
  expect becomes_true(2s, () => screen(program).contains(expected))
}

fn add_report(program: HostProcess, title: Str) {
  press(program, "arCBO\t\t{title}\t\t\t2024{save}", "Report  CBO, {title}.")
}

fn is_saved(text: Str) -> Bool {
  read_file("memo.json") is some(saved) and saved.contains(text)
}

test "the example in README.md runs as it's shown" with scenarios {
  scenarios.run(main, autostart: false, () => {
    steps = [
      "abH.R. 1234\t\t\t118th Cong.\t\tintroduced\t2023{save}",
      "cenrolled\t2023{save}",
      "arCBO\t\tWater Costs: A Review\t\t\t2023{save}",
      "2aintroduced\rsec. 2\r",
      "a\rsec. 3\r",
      "aenrolled\r\r",
      "ccbo{next_signal}\r14\r",
      "aintroduced\rsec. 2\r",
      "4tq",
    ]
    program = start("water.json")
    program.type_text(steps.join(""))
    expect program.wait_for_exit(10s) == 0
    expect read_file("water-notes.txt") == """
      Notes

      1. H.R. 1234, 118th Cong. (introduced, 2023), sec. 2.
      2. Ibid., sec. 3.
      3. H.R. 1234, 118th Cong. (enrolled, 2023); see CBO, Water Costs: A Review (2023), 14.
      4. H.R. 1234 (introduced), sec. 2.

      Bibliography

      CBO. Water Costs: A Review. 2023.
      H.R. 1234, 118th Cong. (enrolled, 2023).
      H.R. 1234, 118th Cong. (introduced, 2023).

      """
  })
}

test "the work is saved however the program is ended, and is there the next time" with scenarios {
  way_out = each("q", interrupt, "SIGTERM")
  scenarios.run(main, autostart: false, () => {
    program = start()
    add_report(program, "Outlook")
    if way_out == "SIGTERM" { program.signal(:term) } else { program.type_text(way_out) }
    expect program.wait_for_exit(10s) == match way_out {
      "q" => 0
      driver.interrupt => 130
      else => 143
    }

    press(start(), "", "CBO, Outlook (2024).")
  })
}

test "a move that's canceled and a form that's interrupted leave the file as it was"
    with scenarios {
  scenarios.run(main, autostart: false, () => {
    reports = [cbo_report("Outlook"), cbo_report("Dams")]
    saved = memo_file.encode(memo_of(reports, [[cite(0)], [cite(1)]]))
    write_file("memo.json", saved)
    program = start()
    press(program, "2m2", "Move this footnote")
    program.type_text(escape)
    expect becomes_true(2s, () => not screen(program).contains("Move this footnote"))

    press(program, "1\rx", "CBOx")
    program.type_text(interrupt)
    expect program.wait_for_exit(10s) == 130 and read_file("memo.json") == saved
  })
}

test "a second copy doesn't overwrite the first one's work, and prints its own" with scenarios {
  scenarios.run(main, autostart: false, () => {
    (first, second) = (start(), start())
    add_report(first, "Outlook")
    expect becomes_true(1s, () => is_saved("Outlook"))

    add_report(second, "Deficit")
    press(second, "", "Not saved")
    second.type_text("q")
    expect second.wait_for_exit(10s) == 1
      and second.terminal_output().contains(`"title": "Deficit"`)
    expect is_saved("Outlook") and not is_saved("Deficit")
  })
}

test "a save that failed is tried again" with scenarios {
  scenarios.run(main, autostart: false, () => {
    program = start()
    main_host().edit_disk(disk => disk.free_bytes = 0)
    add_report(program, "Outlook")
    press(program, "", "Not saved")

    main_host().edit_disk(disk => disk.free_bytes = 1 << 30)
    expect becomes_true(2s, () => is_saved("Outlook") and not screen(program).contains("Not saved"))
  })
}

test "a file that isn't a memo is left alone" with scenarios {
  scenarios.run(main, autostart: false, () => {
    write_file("memo.json", "Dear Senator")
    result = run_command("memo.json")
    expect result.exit_code == 1 and result.stderr.contains("isn't a valid memo")
    expect read_file("memo.json") == "Dear Senator"
  })
}

test "it says so if there's no terminal" with scenarios {
  scenarios.run(main, autostart: false, () => {
    result = run_command("memo.json")
    expect result.exit_code == 1 and result.stderr.contains("can't use the terminal")
  })
}

test "the notes are written to a file, which is replaced only after asking" with scenarios {
  scenarios.run(main, autostart: false, () => {
    write_file("memo-notes.txt", "my own edits")
    program = start()
    add_report(program, "Outlook")
    press(program, "2a\r4\r4h", "Wrote memo-notes.html.")
    expect read_file("memo-notes.html") is some(html) and html.contains("<i>Outlook</i>")

    press(program, "tnt", "memo-notes.txt already exists.")
    expect read_file("memo-notes.txt") == "my own edits"
    press(program, "y", "Wrote memo-notes.txt.")
    expect read_file("memo-notes.txt") is some(text) and text.contains("1. CBO, Outlook (2024), 4.")
  })
}

test "the notes are written in the working folder, and not beside the memo" with scenarios {
  scenarios.run(main, autostart: false, () => {
    write_file("drafts/water.json", memo_file.encode(memo_of([cbo_report("Dams")], [[cite(0)]])))
    press(start("drafts/water.json"), "4t", "Wrote water-notes.txt.")
    expect read_file("water-notes.txt") is some(text) and text.contains("1. CBO, Dams (2023).")
    paths = main_host().edit_disk(disk => disk.files.keys())
    expect paths.filter(path => path.contains("drafts/")) == ["drafts/water.json"]
  })
}

test "an export that fails says so" with scenarios {
  scenarios.run(main, autostart: false, () => {
    program = start()
    add_report(program, "Outlook")
    press(program, "2a\r4\r4", "1. CBO, Outlook (2024), 4.")
    main_host().edit_disk(disk => disk.free_bytes = 0)
    press(program, "t", "Not written")
    expect read_file("memo-notes.txt") is none
  })
}

test "a memo that can't be read isn't taken for a new one" with scenarios {
  scenarios.run(main, autostart: false, () => {
    write_file("memo.json/notes.txt", "a folder has its name")
    result = run_command("memo.json")
    expect result.exit_code == 1 and result.stderr.contains("can't read the memo")
  })
}

test "footnotes with several citations are entered, written, and the same when reopened"
    with scenarios {
  scenarios.run(main, autostart: false, () => {
    first = start()
    add_cbo_gao_and_smith(first)
    press(
      first,
      "abH.R. 1\t\t\t118th Cong.\t\tas introduced\t2023{save}cenrolled\t2023{save}2",
      "5 sources",
    )

    footnotes = [
      "acbo{next_signal}\r4\rcsmith\r12\rcenrolled{next_signal.repeat(2)}\r§ 2\r",
      "aenrolled\r§ 2\r",
      "aenrolled{next_signal}\r§ 3\rcintroduced{next_signal.repeat(5)}\r§ 3\r",
      "agao\r7\rcgao{next_signal.repeat(4)}\r9\r",
      "asmith{next_signal.repeat(3)}\r\rcgao\r\rccbo\r4ff.\r",
      "acbo\r5\r",
      "acbo\r5\rcsmith\r\r",
    ]
    press(first, footnotes.join(""), "7 notes")
    check_export_and_quit(first, string_cite_notes)
    write_file("memo-notes.txt", "")
    check_export_and_quit(start(), string_cite_notes)
  })
}

test "remarks are entered, written, and the same when reopened" with scenarios {
  scenarios.run(main, autostart: false, () => {
    first = start()
    add_cbo_gao_and_smith(first)

    footnotes = [
      "2acbo{next_signal}\r4{to_remark}estimating $4 billion\rcsmith{next_signal.repeat(5)}\r12{to_remark}doubting that figure\r",
      "agao{to_remark}surveying 50 states\r",
      "a{to_remark}noting gaps\r",
      "a\r\r",
      "asmith{to_remark}urging grants\r",
      "agao{to_remark}same\rccbo\r4ff.{to_remark}costs in the U.S.\r",
    ]
    press(first, footnotes.join(""), "6 notes")
    check_export_and_quit(first, remarked_notes)
    write_file("memo-notes.txt", "")
    check_export_and_quit(start(), remarked_notes)
  })
}

fn add_cbo_gao_and_smith(program: HostProcess) {
  press(program, "arCBO\t\tOutlook\t\t\t2023{save}", "1 source")
  press(program, "arGAO\t\tWater in the U.S.\t\t\t2023{save}", "2 sources")
  press(program, "aaSmith, Jane\tLead Pipes\t\tGoverning\t\t\t\t\t2023{save}", "3 sources")
}

fn check_export_and_quit(program: HostProcess, notes: [Text]) {
  press(program, "4ty", "Wrote memo-notes.txt.")
  numbered = List.filled_by(notes.size, at => "{at + 1}. {notes[at]}\n").join("")
  expect read_file("memo-notes.txt") is some(text) and text.starts_with("Notes\n\n{numbered}\n")
  program.type_text("q")
  expect program.wait_for_exit(10s) == 0
}
