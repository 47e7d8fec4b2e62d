fn at(seconds: Int) -> Moment { Moment.from_seconds(seconds) }

expect plan(at(5), at(5), now: at(5)).is_complete(at(5))
expect plan(at(4), at(9), now: at(5)) fails :in_the_past
expect plan(at(9), at(8), now: at(5)) fails :out_of_order

test "only a time that's still to come can be moved" {
  schedule = plan(at(10), at(20), now: at(0))
  expect schedule.moved(at(30), at(40), now: at(9)).hints_at == at(30)
  expect schedule.moved(at(10), at(15), now: at(15)).is_complete(at(15))
  expect schedule.moved(at(11), at(20), now: at(10)) fails :already_out
  expect schedule.moved(at(10), at(30), now: at(20)) fails :already_out
  expect schedule.moved(at(10), at(14), now: at(15)) fails :in_the_past
  expect schedule.moved(at(21), at(20), now: at(0)) fails :out_of_order
}

test "a time is imminent for the 10 seconds before it" {
  schedule = plan(at(20), at(40), now: at(0))
  expect schedule.is_imminent(each(at(10), at(20) - 1us, at(30), at(40) - 1us))
  expect not schedule.is_imminent(each(at(10) - 1us, at(20), at(30) - 1us, at(40)))
}
