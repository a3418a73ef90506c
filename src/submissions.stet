// The routes by which a store submits a day's sales.
import error
import json { Json }
import sql { Row }
import time { Date }
import server/db { Tx }
import server/http
import server/verbs { Verbs }
import ./access { User }
import ./calendars
import ./core/closing
import ./corrections { Change }
import ./fields { Code, Line, SavedDate }
import ./locks
import ./periods
import ./stores

pub fn add_routes(edit router: access.Router) {
  router.change("PUT /stores/:store/sales/:day", submit)
  router.query("GET /stores/:store/sales/:day", show)
  router.change("DELETE /stores/:store/sales/:day", withdraw)
}

// A reason is ignored unless it's needed, so until then it may be any JSON.
data Submission is Json { lines: List<Line>, reason: json.RawJson? = none }
data Sale is Row { store: Code, day: Date, line: Line }

// Replaces all that the store has sent for the day, so sending it again is harmless.
fn submit(user: User, edit tx: Tx, store: Code, day: SavedDate, body: Submission) {
  _ = stores.find(user, edit tx, store)
  check_lines(edit tx, body.lines)
  if day > periods.furthest_date(Clock.now()) {
    fail error.conflict("that day hasn't begun", code: "in_the_future")
  }

  // Sales that are in no trading week would be in no report.
  if not calendars.load(edit tx, :now).covers(day.day_number()) {
    fail error.conflict("that day isn't in the trading calendar", code: "outside_calendar")
  }

  reason = json.try_decode<Text>(body.reason?.text() else "null")
  replace_day(user, edit tx, store, day, body.lines, reason)
}

// Every change to sales is made here.
fn replace_day(user: User, edit tx: Tx, store: Code, day: Date, lines: [Line], reason: Text?) {
  // A closed day is only written by someone who may correct it, and only kept with a correction
  // from the lines that it had to the new ones. A failure rolls the write back.
  claim before save_lines(_, _, _, _, _) {
    any locks.hold_books(_) returned held {
      day.day_number() > (held.closed_to?.day_number() else day.day_number() - 1)
        or corrections.permit(user, reason) returned _
    }
  }

  claim if succeeds {
    after corrections.permit(_, _) returned _ { corrections.record(_, _, _, _, _) returned _ }
  }

  claim before corrections.record(_, _, after_close, _, _) {
    any locks.hold_books(_) returned held { after_close == held.latest_close }
  }

  claim before read_lines(_, _, _, _) { save_lines never called }
  claim before corrections.record(_, _, _, change, _) {
    change.store == store
      and change.day == day
      and change.after == in_order(lines)
      and read_lines(_, _, store, day) returned change.before
  }

  // There's at most one correction, and none without a change.
  claim corrections.record.calls.size <= 1
  claim before corrections.record(_, _, _, change, _) {
    change.before != change.after and save_lines(_, _, store, day, lines) returned _
  }

  books = locks.hold_books(edit tx)
  if not closing.is_closed(day.day_number(), books.last_closed_day()) {
    return save_lines(user, edit tx, store, day, lines)
  }

  change = Change {
    store,
    day,
    before: read_lines(user, edit tx, store, day),
    after: in_order(lines),
  }

  if change.before == change.after { return }
  allowed = corrections.permit(user, reason)
  save_lines(user, edit tx, store, day, lines)

  // This comes last, since every other correction waits from here until the commit.
  corrections.record(user, edit tx, books.latest_close, change, allowed)
}

fn in_order(lines: [Line]) -> List<Line> { lines.sorted_by(line => line.department[..]) }

fn save_lines(user: User, edit tx: Tx, store: Code, day: Date, lines: [Line]) {
  rows = access.sales(user)
  tx.execute("delete from {rows} where store = {store} and day = {day}")
  _ = tx.insert_all(rows, lines.map(line => Sale { store, day, line }))
}

fn check_lines(edit tx: Tx, lines: [Line]) {
  if lines.is_empty() {
    fail error.with_field(error.bad_request("can't be empty"), "lines")
  }

  named = lines.map(line => line.department)
  known = Set.of(tx.all<Code>("select code from {access.departments()} where code = any({named})"))
  var seen = Set<Code>()
  for at, department in named {
    field = "lines[{at}].department"
    if not known.has(department) {
      fail error.with_field(error.bad_request("isn't a known department"), field)
    }

    if seen.has(department) {
      fail error.with_field(error.bad_request("is listed twice"), field)
    }

    seen.add(department)
  }
}

fn read_lines(user: User, edit tx: Tx, store: Code, day: Date) -> List<Line> {
  tx.all<Line>("""
    select department, amount from {access.sales(user)} where store = {store} and day = {day}
    order by department
    """)
}

fn show(user: User, edit tx: Tx, store: Code, day: SavedDate) -> Submission {
  lines = read_lines(user, edit tx, store, day)
  if lines.is_empty() { fail error.not_found() }
  Submission { lines }
}

data Withdrawal is http.Query { reason: Text? }

// The day goes back to not having been submitted, which isn't the same as selling nothing.
fn withdraw(user: User, edit tx: Tx, store: Code, day: SavedDate, query: http.Later<Withdrawal>) {
  if read_lines(user, edit tx, store, day).is_empty() { fail error.not_found() }

  // A reason that can't be read is no reason, which only matters if the day is closed.
  withdrawal = query.read() catch _ { Withdrawal { reason: none } }
  replace_day(user, edit tx, store, day, [], withdrawal.reason)
}
