// The pairs, growth and exclusions reports.
import ../main { admin, with_server }
import ./helpers { add_manager, record_disruption, record_holiday, record_years }
import ./samples { easter, set_up_easter }

with main

test "the pairs show what each day is compared with" {
  with_server(() => {
    record_years()
    for day in ["2025-12-25", "2026-12-25"] { record_holiday(day, "christmas") }
    reply = admin().get("/reports/pairs?from=2026-12-24&to=2026-12-25")
    expect reply.int_at("pairs.size") == 3
    expect reply.json_at("pairs.0")
      == `{"this_year":{"day":"2026-12-24","year":2026,"week":47},"reason":"displaced_by_holiday"}`
    expect reply.json_at("pairs.1.last_year")
      == `{"day":"2025-12-25","year":2025,"week":47,"holiday":"christmas"}`
    expect reply.text_at("pairs.1.basis") == "holiday"
    expect reply.text_at("pairs.2.last_year.day") == "2025-12-26"
  })
}

test "a new store doesn't hide that the old ones shrank" {
  with_server(() => {
    set_up_easter()
    reply = admin().get("/reports/growth?{easter}")
    expect reply.json_at("sales.comparable") == `{"this_year":1050.00,"last_year":1100.00}`
    expect reply.json_at("sales.excluded") == `{"this_year":700.01,"last_year":300.00}`
    expect reply.json_at("sales.total") == `{"this_year":1750.01,"last_year":1400.00}`
    expect reply.json_at("sales.growth_percent") == "-4.55"
    expect reply.json_at("sales.total_growth_percent") == "25.00"
    expect reply.json_at("regions.0.departments.0.sales.growth_percent") == "12.50"
    expect reply.json_at("regions.1.sales.growth_percent") == "null"
    expect reply.json_at("departments.1.sales.growth_percent") == "-50.00"
    expect reply.int_at("compared_store_days") == 2
    expect reply.json_at("left_out.1")
      == `{"reason":"closure","store_days":1,"sales":{"this_year":0.00,"last_year":300.00}}`
  })
}

test "a report can be narrowed, and a manager's has only their store" {
  with_server(() => {
    set_up_easter()
    (path, manager) = ("/reports/growth?{easter}", add_manager("york"))
    expect admin().get("{path}&region=south").json_at("sales.total.last_year") == "300.00"
    expect admin().get("{path}&store=york").json_at("sales.growth_percent") == "50.00"
    expect admin().get("{path}&region=suoth").status() == 404
    expect manager.get(path).body == admin().get("{path}&store=york").body
    expect manager.get("{path}&store=leeds").status() == 404
    expect manager.get("{path}&region=south").int_at("regions.size") == 0
  })
}

test "each store's exclusions are listed with their reasons, a page at a time" {
  with_server(() => {
    set_up_easter()
    first = admin().get("/reports/exclusions?{easter}&limit=2")
    expect first.text_at("items.0.store") == "bath"
    expect first.text_at("items.0.left_out.0.reason") == "closure"
    expect first.text_at("items.0.left_out.0.because_of") == "2026-04-05"
    expect first.json_at("items.1.left_out")
      == `[{"reason":"not_yet_open","because_of":"2025-04-20",`
        + `"this_year":{"day":"2026-04-05","sales":700.01},"last_year":{"day":"2025-04-20"}}]`

    second = admin().get("/reports/exclusions?{easter}&limit=2&after={first.text_at("next")}")
    expect second.text_at("items.0.store") == "leeds" and second.json_at("items.0.left_out") == "[]"
    expect second.json_at("items.0.sales.growth_percent") == "-10.00"

    (path, manager) = ("/reports/exclusions?{easter}", add_manager("york"))
    expect manager.get(path).int_at("items.size") == 1
    expect manager.get("{path}&region=south").int_at("items.size") == 0
    expect manager.get("{path}&store=bath").status() == 404
    expect manager.get("{path}&limit=2&after={first.text_at("next")}").int_at("items.size") == 1
  })
}

test "a withdrawal or a refit changes the next report" {
  with_server(() => {
    set_up_easter()
    path = "/reports/exclusions?{easter}&store=york"
    expect admin().delete("/stores/york/sales/2025-04-20").status() == 204
    expect admin().get(path).text_at("items.0.left_out.0.reason") == "not_submitted"

    record_disruption("york", "refit", "2025-04-20", "2025-04-20")
    expect admin().get(path).text_at("items.0.left_out.0.reason") == "refit"
  })
}
