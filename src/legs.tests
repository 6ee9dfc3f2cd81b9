fn hour(n: Int) -> Moment { Moment.epoch() + 1h * n }

fn legs_between(start: Int, end: Int) -> List<Int> {
  between([hour(10), hour(20), hour(30)], hour(start), hour(end))
}

expect legs_between(1, 2) == [0]
expect legs_between(11, 19) == [1]
expect legs_between(9, 21) == [0, 1, 2]
expect legs_between(29, 1_000_000) == [2, 3]

test "pictures taken at two handovers implicate only the leg between them" {
  expect legs_between(10, 20) == [1]
}

test "with no handovers, the lender had it all along" {
  expect between([], hour(1), hour(2)) == [0]
}
