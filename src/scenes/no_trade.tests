// Days on which every line that a store sent is zero.
import sql
import server/scenarios { Reply }
import ../main { admin, with_server, with_upgraded_server }
import ./helpers {
  add_manager, breaks_a_rule, close_week, correct, growth_of, growth_percent_of, open_store, record,
  record_disruption, record_holiday, record_years, restatement_of, sell, stores_in, submission,
  submit, with_reason,
}
import ./samples { sell_in_week_19, week_19 }

with main

// Leeds is flat, and Bath grows by a tenth.
fn set_up_week_19() {
  record_years()
  for code in ["food", "cafe"] { record("/departments/{code}", `{"name":"A department"}`) }
  for (store, last_year, this_year) in [("leeds", 1000, 1000), ("bath", 500, 550)] {
    open_store(store, "north", "2015-03-01")
    sell_in_week_19(store, last_year, this_year)
  }
}

fn exclusions_of_leeds() -> Reply { admin().get("/reports/exclusions?{week_19}&store=leeds") }

// Each is this year's day, the reason, and the day at fault.
fn pairs_left_out_at_leeds() -> List<Text> {
  reply = exclusions_of_leeds()
  List.filled_by(reply.int_at("items.0.left_out.size"), at => {
    names = ["this_year.day", "reason", "because_of"]
    names.map(name => reply.text_at("items.0.left_out.{at}.{name}")).join(" ")
  })
}

test "a day on which a store took nothing is left out, with its counterpart" {
  with_server(() => {
    set_up_week_19()
    sell("leeds", "2026-06-07", 0)
    leeds = growth_of(week_19, "&store=leeds")
    expect leeds.json_at("sales.growth_percent") == "0.00"
    expect leeds.json_at("sales.comparable") == `{"this_year":6000.00,"last_year":6000.00}`
    expect leeds.json_at("sales.excluded") == `{"this_year":0.00,"last_year":1000.00}`
    expect leeds.json_at("sales.total_growth_percent") == "-14.29"
    expect exclusions_of_leeds().json_at("items.0.left_out")
      == `[{"reason":"no_trade","because_of":"2026-06-07",`
        + `"this_year":{"day":"2026-06-07","sales":0.00},`
        + `"last_year":{"day":"2025-06-08","sales":1000.00}}]`

    chain = growth_of(week_19)
    expect chain.json_at("sales.growth_percent") == "3.68"
    expect chain.json_at("sales.comparable") == `{"this_year":9850.00,"last_year":9500.00}`
    expect chain.int_at("compared_store_days") == 13
    expect chain.json_at("left_out")
      == `[{"reason":"no_trade","store_days":1,"sales":{"this_year":0.00,"last_year":1000.00}}]`
  })
}

test "zeros are shown as they were sent, and the day qualifies once its real sales are sent" {
  with_server(() => {
    set_up_week_19()
    manager = add_manager("leeds")
    expect submit(manager, "leeds", "2026-06-07", ["food 0"]).status() == 204
    expect manager.get("/stores/leeds/sales/2026-06-07").body == submission(["food 0.00"])
    expect submit(manager, "leeds", "2026-06-07", ["food 1070"]).status() == 204
    expect pairs_left_out_at_leeds().is_empty()
    expect growth_percent_of(week_19, "&store=leeds") == "1.00"
  })
}

test "last year's day of zeros doesn't make a flat store grow" {
  with_server(() => {
    set_up_week_19()
    record("/stores/leeds/sales/2025-06-09", submission(["food 0", "cafe 0"]))
    expect pairs_left_out_at_leeds() == ["2026-06-08 no_trade 2025-06-09"]
    leeds = growth_of(week_19, "&store=leeds")
    expect leeds.json_at("sales.growth_percent") == "0.00"
    expect leeds.json_at("sales.excluded") == `{"this_year":1000.00,"last_year":0.00}`
    expect leeds.json_at("sales.total_growth_percent") == "16.67"
  })
}

test "a pair with zeros on both days is left out once, because of this year's" {
  with_server(() => {
    set_up_week_19()
    for day in ["2026-06-07", "2025-06-08"] { sell("leeds", day, 0) }
    expect pairs_left_out_at_leeds() == ["2026-06-07 no_trade 2026-06-07"]
    expect growth_of(week_19).int_at("compared_store_days") == 13
  })
}

test "a day with any line above or below zero did trade, even if its lines add up to zero" {
  with_server(() => {
    set_up_week_19()
    record("/stores/leeds/sales/2026-06-07", submission(["food 50", "cafe -50"]))
    record("/stores/leeds/sales/2026-06-08", submission(["food 0", "cafe 0.01"]))
    sell("leeds", "2026-06-09", -20)
    expect pairs_left_out_at_leeds().is_empty()
    leeds = growth_of(week_19, "&store=leeds")
    expect leeds.json_at("sales.growth_percent") == "-43.14"
    expect leeds.json_at("sales.comparable") == `{"this_year":3980.01,"last_year":7000.00}`
  })
}

test "a pair that has another reason keeps it, though one of its days is zeros" {
  with_server(() => {
    set_up_week_19()
    for day in ["2026-06-07", "2026-06-08"] { sell("leeds", day, 0) }
    expect admin().delete("/stores/leeds/sales/2025-06-09").status() == 204
    record_disruption("leeds", "closure", "2025-06-08", "2025-06-08")
    expect pairs_left_out_at_leeds()
      == ["2026-06-07 closure 2025-06-08", "2026-06-08 not_submitted 2025-06-09"]
    expect not growth_of(week_19).contains("no_trade")
  })
}

test "a holiday of zeros is left out too, in a row after the other reasons" {
  with_server(() => {
    set_up_week_19()
    for day in ["2025-06-10", "2026-06-10"] { record_holiday(day, "gala") }
    sell("leeds", "2025-06-10", 0)
    expect exclusions_of_leeds().body
      .contains(`{"reason":"no_trade","because_of":"2025-06-10","this_year":{"day":"2026-06-10",`)
    leeds = growth_of(week_19, "&store=leeds")
    expect leeds.json_at("sales.growth_percent") == "0.00"
    expect leeds.json_at("sales.comparable") == `{"this_year":5000.00,"last_year":5000.00}`

    chain = growth_of(week_19)
    expect chain.json_at("sales.growth_percent") == "3.75"
    expect chain.json_at("sales.comparable") == `{"this_year":8300.00,"last_year":8000.00}`
    expect chain.int_at("left_out.size") == 2
    for (at, reason, store_days) in [(0, "displaced_by_holiday", 4), (1, "no_trade", 1)] {
      expect chain.text_at("left_out.{at}.reason") == reason
      expect chain.int_at("left_out.{at}.store_days") == store_days
    }
  })
}

test "a close keeps its days of zeros, and a restatement tells them from lines that cancel out" {
  with_server(() => {
    set_up_week_19()
    sell("leeds", "2026-06-07", 0)
    published = growth_of(week_19).body
    expect close_week(2026, 19).status() == 201
    expect stores_in(restatement_of(week_19)).is_empty()

    cancelling = with_reason(submission(["food 50", "cafe -50"]), `"it did open"`)
    record("/stores/leeds/sales/2026-06-07", cancelling)
    expect growth_of(week_19, "&close=1").body == published
    restated = restatement_of(week_19)
    expect stores_in(restated) == ["leeds"]
    expect restated.json_at("items.0.closed.sales.growth_percent") == "0.00"
    expect restated.json_at("items.0.now.sales.growth_percent") == "-14.29"
  })
}

test "a close from before there was no_trade still compares its days of zeros" {
  saved: [Sql] = [
    "insert into trading_year values (2025, '2025-02-02', 52), (2026, '2026-02-01', 52)",
    "insert into region values ('north', 'North')",
    "insert into department values ('food', 'Food')",
    "insert into store values ('leeds', 'Leeds', 'north', '2015-03-01', 0)",
    """
      insert into sale
      select 'leeds', sunday + later, 'food', 1000
      from unnest(array[date '2025-06-08', date '2026-06-07']) sunday, generate_series(0, 6) later
      """,
    "update sale set amount = 0 where day = '2026-06-07'",
    "insert into close values (1, 2026, 19, '2026-06-13', '2026-06-15T09:00:00Z')",
    "update books set latest_close = 1, closed_to = '2026-06-13'",
    "insert into closed_year select 1, * from trading_year",
    "insert into closed_region select 1, * from region",
    "insert into closed_store select 1, * from store",
  ]

  with_upgraded_server(before: :no_trade, saved, () => {
    published = growth_of(week_19, "&close=1")
    expect published.json_at("sales.growth_percent") == "-14.29"
    expect admin().get("/reports/exclusions?{week_19}&close=1").json_at("items.0.left_out") == "[]"

    // Today's reports leave the day out, and the restatement accounts for that.
    today = growth_of(week_19)
    expect today.json_at("sales.growth_percent") == "0.00"
    expect today.json_at("sales.total") == published.json_at("sales.total")
    restated = restatement_of(week_19)
    expect restated.json_at("items.0.closed.sales") == published.json_at("sales")
    expect restated.json_at("items.0.now.sales") == today.json_at("sales")

    // Closing the week again publishes the new figures.
    expect close_week(2026, 19).int_at("number") == 2
    expect not admin().get("/closes").contains("zeros")
    expect correct(admin(), "leeds", "2026-06-07", 1070).status() == 204
    expect growth_of(week_19, "&close=1").body == published.body
    expect growth_of(week_19, "&close=2").body == today.body
    expect breaks_a_rule("update close set leaves_out_zeros = true")
  })
}
