fn growth_from(last_year: Money, this_year: Money) -> Percent? {
  Sales { this_year, last_year }.growth()
}

test "growth is rounded to two places, with halves away from zero" {
  expect growth_from(300, 400) == 33.33
  expect growth_from(300, 100) == -66.67
  expect growth_from(200, 200.01) == 0.01
  expect growth_from(200, 199.99) == -0.01
  expect growth_from(100, -50) == -150
}

test "there's no growth from nothing, or from net refunds" {
  expect growth_from(0, 100) is none
  expect growth_from(-100, -50) is none
}

expect growth_from(0.01, 1_000_000_000_000_000) is none
