// A store that opened on day 100, and has submitted every day but those that are `missing`.
fn store_with(
  disruptions: [Disruption] = [],
  settling_days: Size = 0,
  missing: [Day] = [],
  zeros: [Day] = [],
) -> StoreFacts {
  submitted = Set.of(List.filled_by(1000, day => Int(day)).filter(day => not missing.has(day)))
  StoreFacts { opened_on: 100, settling_days, disruptions, submitted, days_of_zeros: Set.of(zeros) }
}

fn judge(store: StoreFacts, day: Day) -> Exclusion? {
  exclusion(store, :pair(day, day - 364, :weekday))
}

test "a new store is compared from 52 weeks after it opens" {
  expect judge(store_with(), 463) == Exclusion { reason: :not_yet_open, day: 99 }
  expect judge(store_with(), 464) is none
}

test "its settling days put that off" {
  expect judge(store_with(settling_days: 28), 491) == Exclusion { reason: :settling_in, day: 127 }
  expect judge(store_with(settling_days: 28), 492) is none
}

test "a refit spoils its own days, and the same days next year" {
  store = store_with([Disruption { kind: :refit, first_day: 500, last_day: 502 }])
  later = each(0, 364)
  expect judge(store, 499 + later) is none
  expect judge(store, 500 + later) == Exclusion { reason: :refit, day: 500 }
  expect judge(store, 502 + later) == Exclusion { reason: :refit, day: 502 }
  expect judge(store, 503 + later) is none
}

test "a closure with no end is for good, and outranks a refit" {
  store = store_with([
    Disruption { kind: :refit, first_day: 590, last_day: 610 },
    Disruption { kind: :closure, first_day: 600, last_day: none },
  ])

  expect judge(store, 600) == Exclusion { reason: :closure, day: 600 }
  expect judge(store, 999) == Exclusion { reason: :closure, day: 999 }
}

test "a day that wasn't submitted isn't taken for a day of no sales" {
  store = store_with(missing: [500, 463])
  expect judge(store, 500) == Exclusion { reason: :not_submitted, day: 500 }
  expect judge(store, 864) == Exclusion { reason: :not_submitted, day: 500 }
  expect judge(store, 463) == Exclusion { reason: :not_yet_open, day: 99 }
}

test "a day of zeros spoils its pair in either year, and this year's is blamed first" {
  store = store_with(zeros: [500, 501, 865])
  expect judge(store, 500) == Exclusion { reason: :no_trade, day: 500 }
  expect judge(store, 864) == Exclusion { reason: :no_trade, day: 500 }
  expect judge(store, 865) == Exclusion { reason: :no_trade, day: 865 }
  expect judge(store, 866) is none
}

test "every other reason, on either day, comes before a day of zeros" {
  (zero, other) = each((500, 864), (864, 500))
  refit = Disruption { kind: :refit, first_day: other, last_day: other }
  expect judge(store_with([refit], zeros: [zero]), 864) == Exclusion { reason: :refit, day: other }
  expect judge(store_with(missing: [other], zeros: [zero]), 864)
    == Exclusion { reason: :not_submitted, day: other }
  expect exclusion(store_with(zeros: [zero]), :this_year_only(zero, :extra_week))
    == Exclusion { reason: :extra_week, day: zero }
}

test "a day with no pair keeps the calendar's reason" {
  expect exclusion(store_with(), :this_year_only(50, :extra_week))
    == Exclusion { reason: :extra_week, day: 50 }
}
