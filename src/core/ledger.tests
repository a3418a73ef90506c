test "a day of zeros has no line above or below zero" {
  var ledger = Ledger()
  for (day, food, cafe) in [(1, 0, 0), (2, 50, -50), (3, 0, 1), (4, -20, 0)] {
    ledger.add(day, "food", Money(food))
    ledger.add(day, "cafe", Money(cafe))
  }

  ledger.add(5, "cafe", 0)
  expect ledger.days_of_zeros().keys() == [1, 5]
  expect Ledger().days_of_zeros().is_empty()
}
