// The routes by which a store submits a day's sales.
import error
import json { Json }
import sql { Row }
import time { Date }
import server/db { Tx }
import server/verbs { Verbs }
import ./access { User }
import ./calendars
import ./core/sales { Money }
import ./fields { Code, SavedDate }
import ./periods
import ./stores

pub fn add_routes(edit router: access.Router) {
  router.change("PUT /stores/:store/sales/:day", submit)
  router.query("GET /stores/:store/sales/:day", show)
  router.change("DELETE /stores/:store/sales/:day", withdraw)
}

// Net of refunds, so it may be negative.
type Amount = Money where -10_000_000_000 < it < 10_000_000_000

data Line is Json, Row { department: Code, amount: Amount }
data Submission is Json { lines: List<Line> }
data Sale is Row { store: Code, day: Date, line: Line }

// Replaces all that the store has sent for the day, so sending it again is harmless.
fn submit(user: User, edit tx: Tx, store: Code, day: SavedDate, body: Submission) {
  _ = stores.find(user, edit tx, store)
  check_lines(edit tx, body.lines)
  if day > periods.furthest_date(Clock.now()) {
    fail error.conflict("that day hasn't begun", code: "in_the_future")
  }

  // Sales that are in no trading week would be in no report.
  if not calendars.load(edit tx).covers(day.day_number()) {
    fail error.conflict("that day isn't in the trading calendar", code: "outside_calendar")
  }

  rows = access.sales(user)
  tx.execute("delete from {rows} where store = {store} and day = {day}")
  _ = tx.insert_all(rows, body.lines.map(line => Sale { store, day, line }))
}

fn check_lines(edit tx: Tx, lines: [Line]) {
  if lines.is_empty() {
    fail error.with_field(error.bad_request("can't be empty"), "lines")
  }

  named = lines.map(line => line.department)
  known = Set.of(tx.all<Code>("select code from {access.departments()} where code = any({named})"))
  var seen = Set<Code>()
  for at, department in named {
    field = "lines[{at}].department"
    if not known.has(department) {
      fail error.with_field(error.bad_request("isn't a known department"), field)
    }

    if seen.has(department) {
      fail error.with_field(error.bad_request("is listed twice"), field)
    }

    seen.add(department)
  }
}

fn show(user: User, edit tx: Tx, store: Code, day: SavedDate) -> Submission {
  lines = tx.all<Line>("""
    select department, amount from {access.sales(user)} where store = {store} and day = {day}
    order by department
    """)

  if lines.is_empty() { fail error.not_found() }
  Submission { lines }
}

// The day goes back to not having been submitted, which isn't the same as selling nothing.
fn withdraw(user: User, edit tx: Tx, store: Code, day: SavedDate) {
  tx.must_change("delete from {access.sales(user)} where store = {store} and day = {day}")
}
