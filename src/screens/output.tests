import /src/helpers { memo_of }
import /src/samples
import ./driver { Driver }

test "b and n jump between the bibliography and the notes" {
  var user = Driver(memo_of([samples.minimal(:report)], List.filled(40, (Size(0), "4"))))
  expect not user.screen_after("4").contains("Systems. 2022.")
  expect user.screen_after("b").contains("Systems. 2022.")
  expect user.screen_after("n").contains("1. Budget Office, The Cost")
}
