// Facts about sums that the claims in report.stet rest on.
part of report

proof fn departments_add_up(ledger: Ledger, verdicts: [Verdict], part: Part, year: Year) {
  claim ledger.by_department.values().sum(takings => cents_judged(verdicts, takings, part, year))
    == cents_judged(verdicts, ledger.whole_store, part, year)

  sum_by_rows_or_columns(
    ledger.by_department.values(),
    verdicts,
    (takings, verdict) => cents_on(takings, verdict.day(part, year)),
    takings => cents_judged(verdicts, takings, part, year),
    verdict => cents_on(ledger.whole_store, verdict.day(part, year)),
  )
}

proof fn parts_add_up(verdicts: [Verdict], takings: Takings, year: Year) {
  claim cents_judged(verdicts, takings, :comparable, year)
      + cents_judged(verdicts, takings, :excluded, year)
    == cents_in_slots(verdicts.map(verdict => verdict.slot), takings, year)
}
