// What a report may be asked for.
import ../main { admin, with_server }
import ./helpers { expect_refusal, record_years }
import ./samples { easter, set_up_chain, set_up_easter }

with main

test "a period is a year, some of its weeks, or two dates in the calendar" {
  with_server(() => {
    record_years()
    for (query, days) in [
      ("year=2026", 364),
      ("year=2026&from_week=51", 14),
      ("year=2026&to_week=1", 7),
      ("from=2026-02-01&to=2027-02-06", 371),
    ] {
      expect admin().get("/reports/pairs?{query}").int_at("pairs.size") == days
    }

    for query in [
      "",
      "year=2024",
      "year=2026&to_week=53",
      "year=2026&from_week=-9223372036854775808",
      "year=2026&from=2026-03-01&to=2026-03-01",
      "from=2026-03-01",
      "from=2026-03-01&to=2026-03-01&to_week=3",
      "from=2026-03-02&to=2026-03-01",
      "from=2025-02-01&to=2025-02-02",
      "from=2028-01-29&to=2028-01-30",
      "from=2026-02-01&to=2027-02-07",
    ] {
      expect admin().get("/reports/pairs?{query}").status() == 400
    }
  })
}

test "a report refuses a parameter that it doesn't take" {
  with_server(() => {
    set_up_chain()
    for report in ["pairs", "growth", "exclusions"] {
      for wrong in [
        "regoin=north", "department=food", "week=5", "Store=york", "store%5B%5D=york", "all",
      ] {
        name = wrong.cut('=').0.replace("%5B%5D", "[]")
        expect_refusal("/reports/{report}?year=2026&{wrong}", name)
        expect_refusal("/reports/{report}?{wrong}", name)
      }
    }

    expect_refusal("/reports/pairs?year=2026&store=leeds", "store")
    expect_refusal("/reports/pairs?year=2026&region=north", "region")
    next = admin().get("/reports/exclusions?{easter}&limit=1").text_at("next")
    for report in ["pairs", "growth"] {
      expect_refusal("/reports/{report}?year=2026&limit=1", "limit")
      expect_refusal("/reports/{report}?year=2026&after={next}", "after")
    }

    expect_refusal("/reports/growth?year=2026&region=west&week=5", "week")
  })
}

test "a report refuses a parameter that has no value" {
  with_server(() => {
    set_up_chain()
    for report in ["pairs", "growth", "exclusions"] {
      for blank in ["", "=", "=+"] {
        expect_refusal("/reports/{report}?year{blank}&{easter}", "year")
        for name in [
          "from_week", "to_week", "from", "to", "region", "store", "after", "limit", "close",
        ] {
          expect_refusal("/reports/{report}?year=2026&{name}{blank}", name)
        }
      }

      expect_refusal("/reports/{report}?year=2026&store=york&store=", "store")
    }
  })
}

test "an escaped name or a stray & is no mistake, and other routes still skip what they don't take" {
  with_server(() => {
    set_up_easter()
    expect admin().get("/reports/growth?&{easter}&&%73tore=%79ork&").body
      == admin().get("/reports/growth?{easter}&store=york").body
    expect admin().get("/stores?regoin=north&after=").body == admin().get("/stores").body
  })
}
