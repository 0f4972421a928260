import /src/helpers { cite, memo_of }
import /src/samples
import ./driver { Driver }

test "b and n jump between the bibliography and the notes" {
  var user = Driver(memo_of([samples.minimal(:report)], List.filled(40, [cite(0, "4")])))
  expect not user.screen_after("4").contains("Systems. 2022.")
  expect user.screen_after("b").contains("Systems. 2022.")
  expect user.screen_after("n").contains("1. Budget Office, The Cost")
}

test "the screen shows every note in order, and then every entry in order" {
  var user = Driver(
    memo_of(
      [samples.minimal(:bill), samples.minimal(:report)],
      [[cite(0, "4")], [cite(1)], [cite(0, "9")]],
    )
  )
  rows = user.screen_after("4").lines().map(row => "{row.replace("│", "").trim()}")
  expect rows[2..10] == [
    "Notes",
    "1. H.R. 1234, 118th Cong. (as introduced, 2023), 4.",
    "2. Budget Office, The Cost of Small Water Systems (2022).",
    "3. H.R. 1234, 9.",
    "",
    "Bibliography",
    "• Budget Office. The Cost of Small Water Systems. 2022.",
    "• H.R. 1234, 118th Cong. (as introduced, 2023).",
  ]
}
