// How a whole year's growth is tied to the books of the year before.
import ../main { admin, with_server }
import ./helpers { add_manager, open_store, record, record_holiday, sell, submission }
import ./samples { set_up_long_year }

with main

test "a year's report accounts for the first week of a long year before it" {
  with_server(() => {
    set_up_long_year()
    reply = admin().get("/reports/growth?year=2024")
    expect reply.json_at("sales.total") == `{"this_year":1100.00,"last_year":1000.00}`
    expect reply.json_at("sales.growth_percent") == "10.00"
    expect reply.json_at("last_trading_year")
      == `{"year":2023,"sales":1827.00,"omitted":[`
        + `{"day":"2023-01-29","sales":0.00,"reason":"restated_week"},`
        + `{"day":"2023-01-30","sales":827.00,"reason":"restated_week"},`
        + `{"day":"2023-01-31","sales":0.00,"reason":"restated_week"},`
        + `{"day":"2023-02-01","sales":0.00,"reason":"restated_week"},`
        + `{"day":"2023-02-02","sales":0.00,"reason":"restated_week"},`
        + `{"day":"2023-02-03","sales":0.00,"reason":"restated_week"},`
        + `{"day":"2023-02-04","sales":0.00,"reason":"restated_week"}],"borrowed":[]}`
    expect admin().get("/reports/growth?year=2023").json_at("sales.total.this_year") == "1827.00"
  })
}

test "last trading year covers just the report's stores" {
  with_server(() => {
    set_up_long_year()
    (path, manager) = ("/reports/growth?year=2024", add_manager("bath"))
    for (reply, whole_year, omitted) in [
      (admin().get("{path}&region=north"), "1777.00", "777.00"),
      (admin().get("{path}&store=bath"), "50.00", "50.00"),
      (manager.get(path), "50.00", "50.00"),
      (manager.get("{path}&region=north"), "0.00", "0.00"),
    ] {
      expect reply.json_at("last_trading_year.sales") == whole_year
      expect reply.json_at("last_trading_year.omitted.1.sales") == omitted
    }

    expect admin().get("{path}&region=west").status() == 404
    expect admin()
        .get("/reports/exclusions?year=2024&region=north&limit=1")
        .text_at("items.0.store")
      == "leeds"
  })
}

test "last trading year is given for a whole year, however that's asked for" {
  with_server(() => {
    set_up_long_year()
    expected = admin().get("/reports/growth?year=2024").body
    for query in ["from=2024-02-04&to=2025-02-01", "year=2024&from_week=1&to_week=52"] {
      expect admin().get("/reports/growth?{query}").body == expected
    }

    for query in ["year=2024&to_week=51", "year=2023", "from=2024-02-03&to=2025-01-31"] {
      reply = admin().get("/reports/growth?{query}")
      expect reply.status() == 200 and not reply.contains("last_trading_year")
    }
  })
}

test "an omitted day's sales change nothing else, even in a department of their own" {
  with_server(() => {
    set_up_long_year()
    before = admin().get("/reports/growth?year=2024")
    record("/departments/toys", `{"name":"Toys"}`)
    record("/stores/bath/sales/2023-01-31", submission(["toys -27.50"]))
    after = admin().get("/reports/growth?year=2024")
    expect after.json_at("last_trading_year.sales") == "1799.50"
    for field in ["sales", "regions", "departments", "compared_store_days", "left_out"] {
      expect after.json_at(field) == before.json_at(field)
    }
  })
}

test "a holiday that moves into another trading year is omitted by one report and borrowed by the next" {
  with_server(() => {
    record("/calendar/years/2022", `{"first_day":"2022-04-03","weeks":52}`)
    record("/calendar/years/2023", `{"first_day":"2023-04-02","weeks":52}`)
    record("/calendar/years/2024", `{"first_day":"2024-03-31","weeks":52}`)
    for day in ["2023-03-26", "2024-04-07"] { record_holiday(day, "fair") }
    record("/departments/food", `{"name":"Food"}`)
    open_store("leeds", "north", "2015-03-01")
    sell("leeds", "2023-03-26", 500)
    sell("leeds", "2023-04-09", 200)
    sell("leeds", "2024-03-24", 210)

    earlier = admin().get("/reports/growth?year=2023")
    expect earlier.json_at("sales.total.last_year") == "200.00"
    expect earlier.json_at("last_trading_year")
      == `{"year":2022,"sales":500.00,`
        + `"omitted":[{"day":"2023-03-26","sales":500.00,"reason":"paired_in_another_year"}],`
        + `"borrowed":[{"day":"2023-04-09","sales":200.00}]}`

    later = admin().get("/reports/growth?year=2024")
    expect later.json_at("sales.total.last_year") == "710.00"
    expect later.json_at("last_trading_year")
      == `{"year":2023,"sales":410.00,`
        + `"omitted":[{"day":"2023-04-09","sales":200.00,"reason":"paired_in_another_year"}],`
        + `"borrowed":[{"day":"2023-03-26","sales":500.00}]}`

    expect admin().delete("/calendar/years/2024").status() == 204
    expect admin().get("/reports/growth?year=2023").body == earlier.body
  })
}
