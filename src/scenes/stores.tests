// Departments, regions and stores, with their refits and closures.
import json
import server/scenarios { anonymous }
import server/test_db
import ../main { admin, with_server }
import ./helpers { add_manager, disruption, growth_of, open_store, record }
import ./samples { put_york, set_up_opening_rush, week_19 }

with main

test "head office names and renames a department" {
  with_server(() => {
    record("/departments/food", `{"name":"Grocery"}`)
    record("/departments/food", `{"name":"Food"}`)
    expect admin().put("/departments/Food", `{"name":"Food"}`).status() == 404
    expect anonymous().put("/departments/toys", `{"name":"Toys"}`).status() == 401
    expect test_db.rows("select name from department") == [["Food"]]
  })
}

test "head office opens a store, and moves it to another region" {
  with_server(() => {
    open_store("leeds")
    open_store("leeds", region: "east")
    expect admin().get("/stores/leeds").body
      == `{"code":"leeds","name":"leeds","region":"east","opened_on":"2020-01-01","settling_days":0}`
    expect admin().get("/stores").int_at("items.size") == 1
    expect admin().get("/regions").text_at("items.0.code") == "east"
    expect admin().get("/stores/york").status() == 404
  })
}

test "a store needs a known region and a real date" {
  with_server(() => {
    record("/regions/north", `{"name":"North"}`)
    for (body, field) in [
      (`{"name":"York","region":"nowhere","opened_on":"2020-01-01"}`, "region"),
      (`{"name":"York","region":"north","opened_on":"0000-01-01"}`, "opened_on"),
      (`{"name":"York","region":"north","opened_on":"2020-02-30"}`, "opened_on"),
      (
        `{"name":"York","region":"north","opened_on":"2020-01-01","settling_days":-1}`,
        "settling_days",
      ),
    ] {
      reply = admin().put("/stores/york", body)
      expect reply.status() == 400 and reply.text_at("field") == field
    }
  })
}

data StoreChange {
  is_york: Bool,
  is_renamed: Bool,
  is_moved: Bool,
  is_reopened: Bool,
  settling_days: u8?,
}

test "a store has what was last sent for each of its fields" (changes: [StoreChange; 6]) {
  with_server(() => {
    for region in ["north", "south"] { record("/regions/{region}", `{"name":"A region"}`) }
    var last_sent = Map<Text, Int>()
    for change in changes {
      code = if change.is_york { "york" } else { "leeds" }
      var body = json.object()
        .text("name", if change.is_renamed { "Central" } else { "High Street" })
        .text("region", if change.is_moved { "south" } else { "north" })
        .text("opened_on", if change.is_reopened { "2026-01-01" } else { "2020-01-01" })
      if change.settling_days is some(days) {
        body = body.put("settling_days", days)
        last_sent[code] = days
      }

      sent = body.finish()
      record("/stores/{code}", sent)
      saved = admin().get("/stores/{code}")
      for field in ["name", "region", "opened_on"] {
        expect saved.text_at(field) == json.parse(sent).at(field).text()
      }

      expect saved.int_at("settling_days") == (last_sent.get(code) else 0)
    }
  })
}

test "renaming a store keeps its settling days, and the chain's growth" {
  with_server(() => {
    set_up_opening_rush()
    expect put_york("York Central").status() == 204
    york = admin().get("/stores/york")
    expect york.text_at("name") == "York Central" and york.int_at("settling_days") == 7
    growth = growth_of(week_19)
    expect growth.json_at("sales.growth_percent") == "0.00"
    expect growth.json_at("sales.comparable") == `{"this_year":10500.00,"last_year":10500.00}`
  })
}

test "settling days can be set to 0 but not to null, and a new store has 0" {
  with_server(() => {
    set_up_opening_rush()
    before = admin().get("/stores/york").body
    refused = put_york("York Central", `,"settling_days":null`)
    expect refused.status() == 400 and refused.text_at("field") == "settling_days"
    expect admin().get("/stores/york").body == before

    expect put_york("York", `,"settling_days":0`).status() == 204
    growth = growth_of(week_19)
    expect growth.json_at("sales.growth_percent") == "-28.57"
    expect growth.json_at("sales.comparable") == `{"this_year":17500.00,"last_year":24500.00}`
    open_store("hull")
    expect admin().get("/stores/hull").int_at("settling_days") == 0
  })
}

test "a manager sees only their own store, and can't change it" {
  with_server(() => {
    for store in ["leeds", "york"] { open_store(store) }
    manager = add_manager("york")
    expect manager.get("/stores").int_at("items.size") == 1
    expect manager.get("/stores/york").status() == 200
    expect manager.get("/stores/leeds").status() == 404
    body = `{"name":"York","region":"north","opened_on":"2027-01-01"}`
    expect manager.put("/stores/york", body).status() == 403
    expect manager.get("/accounts").status() == 403
  })
}

test "head office records a refit, gives it an end, and takes it back" {
  with_server(() => {
    for store in ["leeds", "york"] { open_store(store) }
    path = "/stores/york/disruptions"
    id = admin().post(path, disruption("refit", "2026-05-01")).int_at("id")
    ended = disruption("refit", "2026-05-01", "2026-05-01")
    record("{path}/{id}", ended)
    expect add_manager("york").get(path).text_at("items.0.last_day") == "2026-05-01"
    expect add_manager("leeds").get(path).status() == 404

    backwards = disruption("refit", "2026-05-01", "2026-04-30")
    expect admin().post(path, backwards).status() == 400
    expect admin().put("{path}/{id}", backwards).status() == 400
    expect admin().post("/stores/hull/disruptions", ended).status() == 404
    expect admin().put("/stores/leeds/disruptions/{id}", ended).status() == 404
    expect admin().delete("/stores/leeds/disruptions/{id}").status() == 404

    expect admin().delete("{path}/{id}").status() == 204
    expect admin().get(path).int_at("items.size") == 0
  })
}
