// The sample chains that several subjects' scenes start from.
import server/scenarios { Reply }
import ../main { admin }
import ./helpers {
  close_week, correct, open_store, record, record_disruption, record_holiday, record_years, sell,
  submission,
}

pub fn set_up_chain() {
  record_years()
  for code in ["food", "toys"] { record("/departments/{code}", `{"name":"A department"}`) }
  for store in ["leeds", "york"] { open_store(store) }
}

// ## Easter 2026

pub const easter: Str = "from=2026-04-05&to=2026-04-05"

// On Easter Sunday, Leeds shrinks by a tenth, York grows by a half, Hull is new and Bath has
// closed.
pub fn set_up_easter() {
  set_up_chain()
  for day in ["2025-04-20", "2026-04-05"] { record_holiday(day, "easter") }
  open_store("hull", opened_on: "2026-01-10")
  open_store("bath", region: "south")
  record_disruption("bath", "closure", "2025-09-01")

  record("/stores/leeds/sales/2025-04-20", submission(["food 800", "toys 200"]))
  record("/stores/leeds/sales/2026-04-05", submission(["food 900"]))
  record("/stores/york/sales/2025-04-20", submission(["toys 100"]))
  record("/stores/york/sales/2026-04-05", submission(["toys 150"]))
  record("/stores/hull/sales/2026-04-05", submission(["food 700.01"]))
  record("/stores/bath/sales/2025-04-20", submission(["food 300"]))

  // This is 52 weeks before this year's Easter, and has no place in its report.
  record("/stores/leeds/sales/2025-04-06", submission(["food 5000"]))
}

// ## The year after one of 53 weeks

pub fn set_up_long_year() {
  record("/calendar/years/2023", `{"first_day":"2023-01-29","weeks":53}`)
  record("/calendar/years/2024", `{"first_day":"2024-02-04","weeks":52}`)
  record("/departments/food", `{"name":"Food"}`)
  open_store("leeds", "north", "2015-03-01")
  open_store("bath", "south", "2015-03-01")
  sell("leeds", "2023-01-30", 777)
  sell("leeds", "2023-02-06", 1000)
  sell("leeds", "2024-02-05", 1100)
  sell("bath", "2023-01-30", 50)
}

// ## Week 12 of 2025

pub const week_12: Str = "year=2025&from_week=12&to_week=12"

// Leeds grows by a tenth, and Bath shrinks by a tenth.
pub fn set_up_week_12() {
  record("/calendar/years/2024", `{"first_day":"2024-02-04","weeks":52}`)
  record("/calendar/years/2025", `{"first_day":"2025-02-02","weeks":52}`)
  record("/departments/food", `{"name":"Food"}`)
  open_store("leeds", "north", "2015-03-01")
  open_store("bath", "south", "2015-03-01")
  sell("leeds", "2024-03-31", 2000)
  sell("leeds", "2024-04-21", 1000)
  sell("leeds", "2025-04-20", 1100)
  sell("bath", "2024-04-21", 500)
  sell("bath", "2025-04-20", 450)
}

pub fn set_up_closed_week_12() {
  set_up_week_12()
  expect close_week(2025, 12).status() == 201
}

// Leeds is corrected, Bath has a refit and moves north, and York is added.
pub fn change_week_12() {
  expect correct(admin(), "leeds", "2025-04-20", 1200).status() == 204
  record_disruption("bath", "refit", "2025-04-20", "2025-04-20")
  open_store("bath", "north", "2015-03-01")
  open_store("york", "north", "2015-03-01")
}

// ## Week 19 of 2026

pub const week_19: Str = "year=2026&from_week=19&to_week=19"

// Leeds is the only store, and is flat on the only day that it sent.
pub fn set_up_lone_store() {
  record("/calendar/years/2025", `{"first_day":"2025-02-02","weeks":52}`)
  record("/calendar/years/2026", `{"first_day":"2026-02-01","weeks":52}`)
  for code in ["north", "south", "west"] { record("/regions/{code}", `{"name":"A region"}`) }
  for code in ["food", "cafe"] { record("/departments/{code}", `{"name":"A department"}`) }
  open_store("leeds", "north", "2015-03-01")
  for day in ["2025-06-08", "2026-06-07"] {
    record("/stores/leeds/sales/{day}", submission(["food 1000", "cafe 100"]))
  }
}

pub fn sell_in_week_19(store: Str, last_year: Int, this_year: Int) {
  for day in 0..7 {
    sell(store, "2025-06-{(8 + day).zero_pad(2)}", last_year)
    sell(store, "2026-06-{(7 + day).zero_pad(2)}", this_year)
  }
}

// `others` is any more of the body's fields, each after a comma.
pub fn put_york(name: Str, others: Str = "") -> Reply {
  body = "\{\"name\":\"{name}\",\"region\":\"north\",\"opened_on\":\"2025-06-08\"{others}}"
  admin().put("/stores/york", body)
}

// The chain is flat, but York had an opening rush in last year's week 19.
pub fn set_up_opening_rush() {
  record_years()
  record("/departments/food", `{"name":"Food"}`)
  for store in ["leeds", "bath"] { open_store(store, "north", "2015-03-01") }
  expect put_york("York", `,"settling_days":7`).status() == 204
  for (store, last_year, this_year) in [
    ("leeds", 1000, 1000),
    ("bath", 500, 500),
    ("york", 2000, 1000),
  ] {
    sell_in_week_19(store, last_year, this_year)
  }
}
