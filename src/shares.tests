fn share(partner: Code, percent: Percent) -> Share { Share { partner, percent } }

test "shares name each partner once, and add up to 100" {
  expect is_whole([share("a", 100)])
  expect is_whole([share("a", 99.99), share("b", 0.01)])
  expect not is_whole([])
  expect not is_whole([share("a", 60), share("b", each(39.99, 40.01))])
  expect not is_whole([share("a", 50), share("a", 50)])
}
