// The routes by which head office closes the books.
import error
import json { Json }
import server/db { Page, Tx }
import server/http { Created }
import server/row
import server/verbs { Verbs }
import ./access { Close, HeadOffice, User }
import ./calendars
import ./core/closing { CloseRefusal }
import ./core/days { Day, date_of }
import ./fields { Paging }
import ./history
import ./locks
import ./periods

pub fn add_routes(edit router: access.Router) {
  router.change("POST /closes", add_close)
  router.query("GET /closes", list_closes)
}

data WantedWeek is Json { year: Int, week: Int }

fn add_close(office: HeadOffice, edit tx: Tx, wanted: WantedWeek) -> Created<Close> {
  books = locks.hold_books_alone(office, edit tx)
  week = calendars.load(edit tx, :now).weeks(wanted.year, wanted.week, wanted.week)
    else fail periods.outside_calendar()
  now = Clock.now()
  today = periods.furthest_date(now).day_number()
  if closing.refusal(week.last, today, books.last_closed_day()) is some(why) { fail refusal(why) }

  (number, last_day) = (books.latest_close + 1, date_of(week.last))
  tx.must_change(
    "update {access.books_to_edit(office)} set latest_close = {number}, closed_to = {last_day}"
  )
  close = row.required(tx.execute_one<Close>("""
    insert into {access.closes_to_add(office)}
      (number, year, week, last_day, closed_at, leaves_out_zeros)
    values ({number}, {wanted.year}, {wanted.week}, {last_day}, {now}, true)
    returning *
    """))

  history.keep_records(office, edit tx, number)
  Created(close)
}

fn refusal(why: CloseRefusal) -> error.Error {
  match why {
    :not_ended => error.conflict("that week hasn't ended", code: "not_ended")
    :already_closed => error.conflict("a later day is already closed", code: "already_closed")
  }
}

pub fn find(edit tx: Tx, number: Int) -> Close {
  error.found(tx.one<Close>("select * from {access.closes()} where number = {number}"))
}

fn list_closes(_: User, edit tx: Tx, paging: Paging) -> Page<Close> {
  tx.page<Close>(access.closes(), "number", paging.page())
}
