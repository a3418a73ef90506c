// Who may reach what, over all the routes. Add a new route to `every_route` and `pry`.
import json
import tasks
import server/access_test { Customer }
import server/scenarios { TestClient, wait }
import ../main { admin, with_server }
import ./helpers {
  add_head_office, add_manager, close_week, correct, disruption, record, record_disruption,
  record_holiday, submission, submit, told,
}
import ./samples { easter, set_up_chain, set_up_easter }

with main

// ## Access that ends while a request is arriving

// Runs `meanwhile` a second after `request` has begun.
fn overlap(request: concurrent fn(), meanwhile: concurrent fn()) {
  _ = tasks.all(request, () => {
    wait(1s)
    meanwhile()
  })
}

test "someone who's removed while their request is arriving can't take a colleague's token" {
  with_server(() => {
    (leaver, colleague) = (add_head_office("ann"), add_head_office("bob"))
    overlap(
      () => {
        expect leaver.with_slow_body(2s).post("/accounts/3/token", `{  }`).status() == 401
      },
      () => { expect admin().delete("/accounts/2").status() == 204 },
    )

    expect colleague.get("/accounts").status() == 200
  })
}

test "a token that's replaced while its submission is arriving saves nothing" {
  with_server(() => {
    set_up_chain()
    thief = add_manager("york").with_slow_body(2s)
    overlap(
      () => {
        expect submit(thief, "york", "2027-02-28", ["food 1"]).status() == 401
      },
      () => { expect admin().post("/accounts/2/token", "").status() == 201 },
    )

    expect admin().get("/stores/york/sales/2027-02-28").status() == 404
  })
}

// A method, a path and a body for each route. Any request can be held up by its body, so one that
// needs none has spaces.
fn every_route() -> List<(Text, Text, Text)> {
  (named, refit) = (`{"name":"new"}`, disruption("refit", "2026-05-01"))
  var requests: List<(Text, Text, Text)> = [
    ("POST", "/accounts", `{"name":"Eve","role":"head_office"}`),
    ("POST", "/accounts/3/token", "    "),
    ("DELETE", "/accounts/4", "    "),
    ("PUT", "/regions/new", named),
    ("PUT", "/departments/new", named),
    ("PUT", "/stores/new", `{"name":"New","region":"north","opened_on":"2026-01-01"}`),
    ("POST", "/stores/york/disruptions", refit),
    ("PUT", "/stores/york/disruptions/2", refit),
    ("DELETE", "/stores/bath/disruptions/1", "    "),
    ("PUT", "/calendar/years/2024", `{"first_day":"2024-02-04","weeks":52}`),
    ("DELETE", "/calendar/years/2027", "    "),
    ("PUT", "/calendar/holidays/2026-06-01", named),
    ("DELETE", "/calendar/holidays/2026-04-05", "    "),
    ("PUT", "/stores/york/sales/2026-04-06", submission(["food 1"])),
    ("DELETE", "/stores/leeds/sales/2026-04-05", "    "),
    ("POST", "/closes", `{"year":2025,"week":12}`),
  ]

  for path in [
    "accounts", "regions", "departments", "calendar", "stores", "closes", "corrections",
  ] {
    requests.push(("GET", "/{path}", "    "))
  }

  for below in ["", "/disruptions", "/sales/2026-04-05"] {
    requests.push(("GET", "/stores/york{below}", "    "))
  }

  for report in ["pairs", "growth", "exclusions"] {
    requests.push(("GET", "/reports/{report}?{easter}", "    "))
  }

  requests.push(("GET", "/reports/restatement?year=2025&to_week=1&close=1", "    "))
  requests
}

test "a request that's still arriving is refused just when its caller's access has ended" {
  ending = each(none, some(("DELETE", "/accounts/2")), some(("POST", "/accounts/2/token")))
  with_server(() => {
    set_up_easter()
    record_disruption("york", "refit", "2026-05-01")
    expect close_week(2025, 1).status() == 201
    caller = add_head_office("ann").with_slow_body(2s)
    for name in ["bob", "cy"] { _ = add_head_office(name) }
    requests = every_route()
    overlap(
      () => {
        _ = tasks.map_index(requests.size, at => {
          (method, path, body) = requests[at]
          status = caller.call(method, path, body).status()
          expect if ending is none { status < 300 } else { status == 401 }
        })
      },
      () => {
        if ending is some((method, path)) { expect admin().call(method, path, "").status() < 300 }
      },
    )
  })
}

// ## Keeping the stores' managers apart

// Returns all that a client is told when it asks about Leeds, and about totals that might have it.
fn pry(client: TestClient) -> List<Text> {
  var paths: List<Text> = ["/stores", "/stores?limit=1", "/departments", "/reports/pairs?{easter}"]
  for below in ["", "/disruptions", "/sales/2026-04-05"] { paths.push("/stores/leeds{below}") }
  for report in ["growth", "exclusions"] {
    for filter in [
      "", "&region=north", "&region=south", "&store=leeds", "&store=york", "&limit=1",
    ] {
      for period in [easter, "year=2026&from_week=10&to_week=10", "year=2026"] {
        paths.push("/reports/{report}?{period}{filter}")
      }
    }
  }

  for filter in ["", "?limit=1", "?store=leeds", "?store=york"] {
    paths.push("/corrections{filter}")
  }

  for report in ["growth", "exclusions", "restatement"] {
    for filter in [
      "", "&region=north", "&region=south", "&store=leeds", "&store=york", "&limit=1",
    ] {
      for period in [easter, "year=2026"] {
        paths.push("/reports/{report}?{period}&close=1{filter}")
      }
    }
  }

  paths.map(path => told(client.get(path)))
}

// `two_worlds` would find the requests by itself, but it runs for over eight minutes on this
// server.
test "no reply to a manager, not even a refusal, depends on what happens at another store" {
  with_server(() => {
    set_up_easter()

    // So 2026's report omits 2026-01-25, and borrows 2026-02-08.
    for day in ["2026-01-25", "2027-02-07"] { record_holiday(day, "fair") }
    (leeds, york) = (add_manager("leeds"), add_manager("york"))
    path = "/stores/leeds/sales/2026-04-05"
    first_told = pry(york)
    no_such_store = told(york.get("/stores/nowhere"))
    for change in 0..7 {
      before = pry(leeds)
      _ = match change {
        0 => leeds.put(path, submission(["food -1"]))
        1 => leeds.put(path, submission(["toys 9999999999"]))
        2 => leeds.delete(path)
        3 => submit(leeds, "leeds", "2026-01-25", ["food 3"])
        4 => submit(leeds, "leeds", "2026-02-08", ["food 4"])
        5 => admin().post("/stores/leeds/disruptions", disruption("refit", "2026-04-01"))
        else =>
          admin().put("/stores/leeds", `{"name":"L","region":"south","opened_on":"2026-01-01"}`)
      }

      expect pry(leeds) != before
      expect pry(york) == first_told
      expect told(york.put(path, submission(["food -1"]))) == no_such_store
      expect told(york.delete(path)) == told(york.delete("/stores/nowhere/sales/2026-04-05"))
    }
  })
}

test "nor does any reply to a manager depend on what's corrected or restated at another store" {
  with_server(() => {
    set_up_easter()
    (leeds, york) = (add_manager("leeds"), add_manager("york"))
    expect close_week(2026, 52).status() == 201
    expect correct(admin(), "york", "2026-04-05", 160).status() == 204
    first_told = pry(york)
    for change in 0..4 {
      before = pry(leeds)
      _ = match change {
        0 => correct(admin(), "leeds", "2026-04-05", 1)
        1 => admin().delete("/stores/leeds/sales/2025-04-20?reason=wrong")
        2 => admin().post("/stores/leeds/disruptions", disruption("refit", "2026-04-01"))
        else =>
          admin().put("/stores/leeds", `{"name":"L","region":"south","opened_on":"2026-01-01"}`)
      }

      expect pry(leeds) != before and pry(york) == first_told
    }

    own = admin().get("/reports/growth?{easter}&close=1&store=york").body
    expect york.get("/reports/growth?{easter}&close=1").body == own
  })
}

fn set_up_customer(name: Str) -> Customer {
  set_up_chain()
  store = name.lower_ascii()
  record("/regions/{store}-region", `{"name":"A region"}`)
  opening = json.object().text("name", "The shop of {name}").text("region", "{store}-region")
  record("/stores/{store}", opening.text("opened_on", "2020-01-01").finish())
  manager = add_manager(store)
  refit = disruption("refit", "2026-05-01", "2026-05-02")
  id = admin().post("/stores/{store}/disruptions", refit).int_at("id")
  record("/stores/{store}/disruptions/{id}", refit)
  record_holiday("2026-04-05", "easter")
  for day in ["2025-04-06", "2026-04-05"] {
    expect submit(manager, store, day, ["food 10"]).status() == 204
  }

  expect close_week(2025, 1).status() == 201
  expect correct(admin(), store, "2025-02-03", 5, "{name} was late").status() == 204
  expect manager.get("/corrections?store={store}").int_at("items.size") == 1
  expect manager.get("/reports/restatement?year=2025&to_week=1&close=1").status() == 200
  filters = "&store={store}&region={store}-region"
  narrowed: List<(Text, Text)> = [
    ("pairs", ""),
    ("growth", filters),
    ("exclusions", "{filters}&limit=1"),
  ]
  for (report, others) in narrowed {
    for query in [easter, "year=2026&from_week=10&to_week=10{others}"] {
      expect manager.get("/reports/{report}?{query}").status() == 200
    }
  }

  Customer {
    people: [manager],
    staff: [admin(), add_head_office("auditor")],
    staff_only: [
      "/accounts/*",
      "POST /closes",
      "/calendar/years/*",
      "/calendar/holidays/*",
      "/regions/:region",
      "/departments/:department",
      "PUT /stores/:store",
      "POST /stores/:store/disruptions",
      "/stores/:store/disruptions/:id",
    ],
    refused: [(manager, "POST PUT DELETE /* except /stores/:store/sales/:day")],
  }
}

// This finds each route by itself, including any that's added later. It doesn't get the reports'
// filters to work, even if the set-up sends each one, so `pry` tries those.
test "each route keeps the stores' managers apart" {
  set_time_limit(5m)
  access_test.run(with_server, set_up_customer, [
    :shared("/calendar"),
    :shared("GET /closes"),
    :shared("/departments"),
    :shared("/regions"),
    :shared("/reports/pairs"),
  ])
}
