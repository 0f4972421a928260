import ./helpers { cite, memo_of }
import ./samples
import ./screens/driver { Driver, down, end, save, to_remark }
import ./source { Kind }

fn busy_user() -> Driver {
  Driver(memo_of(Kind.all.map(kind => samples.minimal(kind)), [
    [cite(2, "4")],
    [cite(0)],
    [cite(2)],
  ]))
}

test "no keys can crash the program or leave a source incomplete" (choices: [u8; 40], tab: Tab) {
  var user = busy_user()
  user.press("{tab.key}")
  for choice in choices {
    events = user.session.active_events().filter(event => event != :key(:char('q'), :plain))
    user.session.send_event(events[choice % events.size])
    user.press("")
    expect user.app.work.memo.sources.all(entered => entered.problem() is none)
  }
}

test "every screen can be drawn on a small terminal" {
  var user = busy_user()
  user.session.resize((1, 1))
  user.press(each("", "aa", "2", "2a", "2m", "3", "3\r", "4"))
  user.session.resize(each((20, 5), (40, 12)))
  expect user.screen_after("").contains("╭")
}

test "q and the digits are only text while a form is open" {
  var user = busy_user()
  expect user.screen_after("abq2").contains("q2, ‹Legislature›")
  expect user.app.tab == :sources and not user.session.has_quit()
}

test "no form or question can be left for another screen, which could move what it refers to" {
  var user = busy_user()
  user.press(each("1\r", "1d", "2\r", "2\r\t", "2\r{to_remark}", "2m", "2d", "3\r"))
  tab = user.app.tab
  for key in ["1", "2", "3", "4", "q"] {
    user.press(key)
    expect user.app.tab == tab and not user.session.has_quit()
  }
}

test "a memo can be emptied from its end" {
  var user = busy_user()
  expect user.screen_after("2{end}dydydy1{end}dydydydy").contains("0 sources, 0 notes")
}

test "what's being typed is shown in every form, down to a terminal that holds just one input" {
  opening = each(
    "ab",
    "ah",
    "ar",
    "aa",
    "c",
    "2a",
    "2a{to_remark}",
    "2m",
    "3\r",
    "3{down.repeat(11)}\r",
    "3{end}\r",
  )
  size = (each(40, 80), each(4..=16))
  var user = busy_user()
  user.session.resize(size)
  user.press(opening)
  for field in 0..10 {
    expect user.screen_after("xyz{field}").contains("xyz{field}")

    // It stays in sight if the terminal grows and then shrinks again.
    user.session.resize((80, 24))
    user.press("")
    user.session.resize(size)
    expect user.screen_after("").contains("xyz{field}")
    user.press("\t")
  }
}

test "a refusal is shown along with the field that it's about" {
  var user = Driver()
  user.session.resize((80, each(6..=16)))
  screen = user.screen_after("aa\tWater\t\tGoverning{save}")
  expect screen.contains("“Year” is required.") and screen.contains("Year *")
}
