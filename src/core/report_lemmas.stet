// Facts about sums that the claims in report.stet rest on.
part of report

proof fn departments_add_up(ledger: Ledger, verdicts: [Verdict], part: Part, year: Year) {
  claim ledger.by_department.values().sum(takings => cents_judged(verdicts, takings, part, year))
    == cents_judged(verdicts, ledger.whole_store, part, year)

  sum_by_rows_or_columns(
    ledger.by_department.values(),
    verdicts,
    (takings, verdict) => cents_on(takings, verdict.day(part, year)),
    takings => cents_judged(verdicts, takings, part, year),
    verdict => cents_on(ledger.whole_store, verdict.day(part, year)),
  )
}

proof fn parts_add_up(verdicts: [Verdict], takings: Takings, year: Year) {
  claim cents_judged(verdicts, takings, :comparable, year)
      + cents_judged(verdicts, takings, :excluded, year)
    == cents_in_slots(verdicts.map(verdict => verdict.slot), takings, year)
}

// If each row sums up the cells of one name, and each name has one row, no sales go astray.
proof fn groups_add_up(names: [Text], rows: [Figures], cells: [Cell], name_of: fn(Cell) -> Text) {
  require rows.size == names.size, are_distinct(names)
  require every cell in cells { names.has(name_of(cell)) }
  require every at, row in rows {
    sums_up(row, cells.filter(cell => name_of(cell) == names[at]))
  }

  claim add_up_to(rows, cells)

  prove every part: Part {
    every year: Year {
      rows.sum(row => row.cents(part, year)) == cents_of(cells, part, year)
    }
  } by {
    prove every at, row in rows {
      row.cents(part, year)
        == cents_of(cells.filter(cell => name_of(cell) == names[at]), part, year)
    } by {
      shows_cents(row, cells.filter(cell => name_of(cell) == names[at]), part, year)
    }

    sum_by_names(
      names,
      rows,
      cells,
      name_of,
      row => row.cents(part, year),
      cell => cell.tally.cents(part, year),
    )
  }
}

proof fn shows_cents(shown: Figures, cells: [Cell], part: Part, year: Year) {
  require sums_up(shown, cells)

  claim shown.cents(part, year) == cents_of(cells, part, year)
}

proof fn sum_by_names(
  names: [Text],
  rows: [Figures],
  cells: [Cell],
  name_of: fn(Cell) -> Text,
  shown: fn(Figures) -> Int,
  amount: fn(Cell) -> Int,
) {
  require rows.size == names.size, are_distinct(names)
  require every at, row in rows {
    shown(row) == cells.filter(cell => name_of(cell) == names[at]).sum(amount)
  }

  claim rows.sum(shown)
    == cells.sum(cell => if names.has(name_of(cell)) { amount(cell) } else { 0 })

  last = names.size - 1
  if last >= 0 {
    sum_by_names(names[..last], rows[..last], cells, name_of, shown, amount)
  }
}
