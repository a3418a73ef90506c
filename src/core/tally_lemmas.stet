// What leaving out a store's days of zeros does to its figures.
part of tally

spec fn Verdict.is_no_trade(self) -> Bool {
  @slot is :pair(_, _, _) and @exclusion?.reason == :no_trade
}

spec fn cents_of_no_trade(verdicts: [Verdict], takings: Takings, side: Side) -> Int {
  verdicts.sum(each => if each.is_no_trade() {
    cents_on(takings, day_in(each.slot, side))
  } else {
    0
  })
}

// Compares a store's figures with what they'd be if its days of zeros qualified.
pub proof fn zeros_only_move_sales(store: StoreFacts, slots: [Slot], takings: Takings, side: Side) {
  spec before = judge(StoreFacts { ..store, days_of_zeros: Set() }, slots)
  spec after = judge(store, slots)
  spec moved = cents_of_no_trade(after, takings, side)

  // A pair that was left out anyway keeps its reason.
  claim every at, verdict in before {
    verdict.exclusion is none or after[at].exclusion == verdict.exclusion
  }

  claim Tally.of(after, takings).total == Tally.of(before, takings).total
  claim cents_judged(after, takings, :comparable, side)
    == cents_judged(before, takings, :comparable, side) - moved
  claim cents_judged(after, takings, :excluded, side)
    == cents_judged(before, takings, :excluded, side) + moved

  moves_add_up(before, after, takings, :this_year)
  moves_add_up(before, after, takings, :last_year)
}

proof fn moves_add_up(before: [Verdict], after: [Verdict], takings: Takings, side: Side) {
  require before.size == after.size
  require every at, now in after {
    was = before[at]
    if now.is_no_trade() { was.slot == now.slot and was.exclusion is none } else { was == now }
  }

  spec moved = cents_of_no_trade(after, takings, side)

  claim cents_judged(after, takings, :comparable, side)
    == cents_judged(before, takings, :comparable, side) - moved
  claim cents_judged(after, takings, :excluded, side)
    == cents_judged(before, takings, :excluded, side) + moved

  last = after.size - 1
  if last >= 0 { moves_add_up(before[..last], after[..last], takings, side) }
}
