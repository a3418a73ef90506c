import ./sales { Money }

fn compared(last_year: Money, this_year: Money) -> Tally {
  verdict = Verdict { slot: :pair(364, 0, :weekday), exclusion: none }
  Tally.of([verdict], Map.of_pairs([(0, last_year), (364, this_year)]))
}

test "both days of a slot are left out together" {
  store = StoreFacts {
    opened_on: 1,
    settling_days: 0,
    disruptions: [],
    submitted: Set.of([0, 1, 364, 365]),
    days_of_zeros: Set(),
  }

  verdicts = judge(store, [:pair(364, 0, :weekday), :pair(365, 1, :weekday)])
  tally = Tally.of(verdicts, Map.of_pairs([
    (0, Money(1)),
    (1, Money(20)),
    (364, Money(300)),
    (365, Money(4000)),
  ]))
  expect tally.comparable == Sales { this_year: 4000, last_year: 20 }
  expect tally.excluded == Sales { this_year: 300, last_year: 1 }
  expect tally.total == Sales { this_year: 4300, last_year: 21 }
}

test "a small store that doubles doesn't hide a large one that shrinks" {
  // The average of +100% and -10% would be +45%.
  expect Figures.of([compared(100, 200), compared(10_000, 9000)]).growth_percent == -8.91
}

expect Figures.of([]).growth_percent is none
