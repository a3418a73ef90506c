// Facts about sums that the claims in reconciliation.stet rest on.
part of reconciliation

proof fn days_balance(year: TradingYear, slots: [Slot], takings: Takings) {
  claim if has_no_repeats(slots) {
    year.days().sum(day => cents_on(takings, day))
        - omitted_days(year, slots).sum(day => cents_on(takings, day))
      == cents_in_slots(slots, takings, :last_year)
        - borrowed_days(year, slots).sum(day => cents_on(takings, day))
  }

  sum_of_last_years_days(slots, takings)
  differences_balance(year.days(), counted_days(slots), day => cents_on(takings, day))
}

proof fn sum_of_last_years_days(slots: [Slot], takings: Takings) {
  claim slots.filter_map(slot => slot.last_year()).sum(day => cents_on(takings, day))
    == cents_in_slots(slots, takings, :last_year)

  if slots.size > 0 { sum_of_last_years_days(slots[..slots.size - 1], takings) }
}

// Each side is the sum over the days that are in both lists.
proof fn differences_balance(own: [Day], counted: [Day], amount: fn(Day) -> Int) {
  claim if is_rising(own) and is_rising(counted) {
    own.sum(amount) - own.filter(day => not counted.has(day)).sum(amount)
      == counted.sum(amount) - counted.filter(day => not own.has(day)).sum(amount)
  }

  if is_rising(own) and is_rising(counted) {
    sum_by_rows_or_columns(
      own,
      counted,
      (day, other) => if other == day { amount(day) } else { 0 },
      day => if counted.has(day) { amount(day) } else { 0 },
      day => if own.has(day) { amount(day) } else { 0 },
    )
    filter_sum(own, day => counted.has(day), amount)
    filter_sum(counted, day => own.has(day), amount)
  }
}
