// The record of each change to a closed day's sales.
import error
import json { AsText, Json }
import sql { Row }
import time { Date }
import unicode
import server/db { Page, Tx }
import server/http
import server/verbs { Verbs }
import ./access { User }
import ./fields { Code, Line, Paging }
import ./locks
import ./stores

pub fn add_routes(edit router: access.Router) {
  // A full page of the longest submissions is two million lines.
  router.with(http.Options { cpu: 10s }, long => long.query("GET /corrections", list_corrections))
}

// A correction's `reason`, in head office's own words. Postgres can't keep a NUL.
type Explanation = Text
  where it.char_count() <= 200 and not unicode.trim(it).is_empty() and not it.contains("\0")

// Both lists are in order of department. A day with no lines isn't submitted.
pub data Change { store: Code, day: Date, before: List<Line>, after: List<Line> }

// Shows that the caller may change a closed day, and has said why.
pub type Permit { rows: sql.Writable<access.Corrections, sql.Everyone>, reason: Explanation }

pub fn permit(user: User, given: Text?) -> Permit {
  rows = access.corrections_to_add(user)
    else fail error.conflict("that day is closed", code: "day_closed")
  reason = error.check_field(
    "reason",
    Explanation.of(given else ""),
    "is needed to change a closed day, and must be 1 to 200 characters, not blank",
  )

  Permit { rows, reason }
}

// `after_close` is the latest close's number, so the change is in none up to that one.
pub fn record(user: User, edit tx: Tx, after_close: Int, change: Change, allowed: Permit) {
  locks.take_turn_to_add(edit tx, :corrections)
  by = user.identity(edit tx)
  tx.execute("""
    insert into {allowed.rows} (after_close, store, day, before, after, reason, by, account, at)
    values ({after_close}, {change.store}, {change.day}, {AsText(change.before)},
      {AsText(change.after)}, {allowed.reason}, {by.name}, {by.id}, {Clock.now()})
    """)
}

data Correction is Row {
  id: Int = 0,  // It only orders the pages.
  store: Code,
  day: Date,
  before: AsText<List<Line>>,
  after: AsText<List<Line>>,
  reason: Text,
  by: Text,
  account: Int?,  // It's none if the correction was saved before accounts were recorded.
  at: Moment,
}

Correction is Json { skip id }

data WantedStore is http.Query { store: Code? }

fn list_corrections(
  user: User,
  edit tx: Tx,
  among: WantedStore,
  paging: Paging,
) -> Page<Correction> {
  var rows = access.corrections(user)
  if among.store is some(store) {
    _ = stores.find(user, edit tx, store)
    rows = rows.where("store = {store}")
  }

  tx.page<Correction>(rows, "id", paging.page())
}
