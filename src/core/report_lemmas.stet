// Facts about sums that the claims in report.stet rest on.
part of report

proof fn departments_add_up(ledger: Ledger, verdicts: [Verdict], part: Part, side: Side) {
  claim ledger.by_department.values().sum(takings => cents_judged(verdicts, takings, part, side))
    == cents_judged(verdicts, ledger.whole_store, part, side)

  sum_by_rows_or_columns(
    ledger.by_department.values(),
    verdicts,
    (takings, verdict) => cents_on(takings, verdict.day(part, side)),
    takings => cents_judged(verdicts, takings, part, side),
    verdict => cents_on(ledger.whole_store, verdict.day(part, side)),
  )
}

proof fn parts_add_up(verdicts: [Verdict], takings: Takings, side: Side) {
  claim cents_judged(verdicts, takings, :comparable, side)
      + cents_judged(verdicts, takings, :excluded, side)
    == cents_in_slots(verdicts.map(verdict => verdict.slot), takings, side)
}
