import /src/helpers { cite, memo_of }
import ./driver { Driver, clear_line, down, escape, save }

fn user_editing_full_bill() -> Driver {
  var user = Driver(memo_of([samples.minimal(:bill)], [[cite(0, "4")]]))
  user.press("3\r{clear_line}")
  user
}

test "the preview follows the pattern as it's typed, and the notes follow once it's saved" {
  var user = user_editing_full_bill()
  screen = user.screen_after(`{number} [{session}] at {pages}.`)
  expect screen.contains("H.R. 1234 [1st Sess.] at § 2.") and screen.contains("only H.R. 1234.")
  expect user.screen_after("\r2").contains("H.R. 1234 at 4.")
}

test "a pattern with a mistake can't be saved" {
  var user = user_editing_full_bill()
  user.press(`{number} ({pages}`)
  expect user.screen_after("\r{save}").contains("A ( is never closed.")
  user.press(escape)
  expect user.app.work.memo.style == Style.standard()
}

test "a pattern can be reset" {
  var user = user_editing_full_bill()
  user.press(`{number} {pages}` + "\rrn")
  expect user.app.work.memo.style != Style.standard()
  user.press("ry")
  expect user.app.work.memo.style == Style.standard()
}

test "the preview says when a pattern turns Ibid. off" {
  var user = Driver()
  expect user.screen_after("3{down.repeat(12)}").contains("Ibid., 114.")
  expect user.screen_after("\r{clear_line}").contains("the short citation is used")
  expect user.screen_after(`*Id.* at {pages}.`).contains("Id. at 114.")
}

test "editing or resetting a pattern leaves the others alone" {
  var user = user_editing_full_bill(), expected = Style.standard()
  user.press(`{number} {pages}` + "\r{down}\r{clear_line}" + `{title} {pages}` + "\r")
  expected.set(:named(:bill, :full), `{number} {pages}`)
  expected.set(:named(:bill, :short), `{title} {pages}`)
  expect user.app.work.memo.style == expected

  user.press("ry")
  expected.set(:named(:bill, :short), standard_text(:named(:bill, :short)))
  expect user.app.work.memo.style == expected
}

test "a signal's wording can be edited and reset, but not left blank" {
  var user = Driver()
  expect user.screen_after("3{down.repeat(13)}\r{clear_line}\r{save}").contains("can't be blank")
  expect user.app.work.memo.style == Style.standard()

  screen = user.screen_after("*vide*\r")
  expect screen.contains("Opens a note  Vide") and screen.contains("Elsewhere     vide")
  expect user.screen_after("r").contains("Go back to the standard wording?")
  expect user.app.work.memo.style.text_of(:signal(:see)) == "*vide*"
  user.press("y")
  expect user.app.work.memo.style == Style.standard()
}
