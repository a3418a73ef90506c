// The requests and checks that several subjects' scenes share.
import json
import sql
import server/db
import server/scenarios { Reply, TestClient, anonymous }
import server/test_db
import ../main { admin, with_token }

// ## What head office records

// Sends a PUT as head office, which has to be accepted.
pub fn record(path: Str, body: Str) { expect admin().put(path, body).status() == 204 }

pub fn open_store(code: Str, region: Str = "north", opened_on: Str = "2020-01-01") {
  record("/regions/{region}", json.object().text("name", region).finish())
  body = json.object().text("name", code).text("region", region).text("opened_on", opened_on)
  record("/stores/{code}", body.finish())
}

fn add_account(name: Str, role: Str, store: Str? = none) -> TestClient {
  var body = json.object().text("name", name).text("role", role)
  if store is some(code) { body = body.text("store", code) }
  id = admin().post("/accounts", body.finish()).int_at("id")
  with_token(name, admin().post("/accounts/{id}/token", "").text_at("token"))
}

pub fn add_manager(store: Str) -> TestClient { add_account(store, "manager", store) }
pub fn add_head_office(name: Str) -> TestClient { add_account(name, "head_office") }

pub fn disruption(kind: Str, first_day: Str, last_day: Str? = none) -> Text {
  var body = json.object().text("kind", kind).text("first_day", first_day)
  if last_day is some(day) { body = body.text("last_day", day) }
  body.finish()
}

pub fn record_disruption(store: Str, kind: Str, first_day: Str, last_day: Str? = none) {
  reply = admin().post("/stores/{store}/disruptions", disruption(kind, first_day, last_day))
  expect reply.status() == 201
}

pub fn record_years() {
  record("/calendar/years/2025", `{"first_day":"2025-02-02","weeks":52}`)
  record("/calendar/years/2026", `{"first_day":"2026-02-01","weeks":52}`)
  record("/calendar/years/2027", `{"first_day":"2027-01-31","weeks":52}`)
}

pub fn record_holiday(day: Str, name: Str) {
  record("/calendar/holidays/{day}", json.object().text("name", name).finish())
}

// ## Sales and closes

// Each line is a department and an amount, as in "food 12.50".
pub fn submission(lines: [Str]) -> Text {
  objects = lines.map(line => {
    (department, amount) = line.cut(' ')
    "\{\"department\":\"{department}\",\"amount\":{amount else panic("it has an amount")}}"
  })

  `{"lines":[` + objects.join(",") + "]}"
}

pub fn submit(client: TestClient, store: Str, day: Str, lines: [Str]) -> Reply {
  client.put("/stores/{store}/sales/{day}", submission(lines))
}

pub fn sell(store: Str, day: Str, amount: Int) {
  record("/stores/{store}/sales/{day}", submission(["food {amount}"]))
}

pub fn close_week(year: Int, week: Int, client: TestClient = admin()) -> Reply {
  client.post("/closes", json.object().put("year", year).put("week", week).finish())
}

// The reason is any JSON.
pub fn with_reason(body: Str, reason: Str) -> Text { "\{\"reason\":{reason},{body[1..]}" }

pub fn correct(
  client: TestClient,
  store: Str,
  day: Str,
  amount: Int,
  reason: Str = "till 3 was missed",
) -> Reply {
  client.put(
    "/stores/{store}/sales/{day}",
    with_reason(submission(["food {amount}"]), json.quote(reason)),
  )
}

pub fn count_corrections() -> Int { admin().get("/corrections").int_at("items.size") }

// ## Reports

// `others` is any more parameters, each after a &.
pub fn growth_of(period: Str, others: Str = "") -> Reply {
  admin().get("/reports/growth?{period}{others}")
}

pub fn growth_percent_of(period: Str, others: Str = "") -> Text {
  growth_of(period, others).json_at("sales.growth_percent")
}

// It's against the first close.
pub fn restatement_of(period: Str, others: Str = "", client: TestClient = admin()) -> Reply {
  client.get("/reports/restatement?{period}&close=1{others}")
}

pub fn expect_refusal(path: Str, parameter: Str) {
  reply = admin().get(path)
  expect reply.status() == 400 and reply.text_at("field") == parameter
  expect anonymous().get(path).status() == 401
  expect with_token("eve", "a token that nobody was given").get(path).status() == 401
}

// ## Replies

pub fn is_conflict(reply: Reply, code: Str) -> Bool {
  reply.status() == 409 and reply.text_at("code") == code
}

pub fn items_of(page: Reply) -> List<Text> {
  List.filled_by(page.int_at("items.size"), at => page.json_at("items.{at}"))
}

pub fn stores_in(page: Reply) -> List<Text> {
  List.filled_by(page.int_at("items.size"), at => page.text_at("items.{at}.store"))
}

pub fn told(reply: Reply) -> Text { "{reply.status()} {reply.body}" }

// ## The database

// Writes to the tables as would another program, or a route that forgot a check. Returns why the
// database refused, or none if it kept the change.
pub fn write_directly(statement: sql.Statement) -> Text? {
  with db.Pool = db.new_pool(), db.Db = test_db.of_scene() {
    _ = db.execute(statement) catch e { return "{e}" }
  }

  none
}

pub fn breaks_a_rule(statement: sql.Statement) -> Bool {
  write_directly(statement) is some(refusal) and refusal.contains("broke the rule")
}
