// The routes for the calendar of trading years and holidays.
import error
import json { Json }
import server/db { Tx }
import server/verbs { Verbs }
import ./access { HeadOffice, HolidayRow, User, YearRow }
import ./core/calendar { Calendar, CalendarError, Holiday, TradingYear, WeekCount, YearNumber }
import ./fields { Code, SavedDate }
import ./history { AsOf }

pub fn add_routes(edit router: access.Router) {
  router.query("GET /calendar", show_calendar)
  router.change("PUT /calendar/years/:year", put_year)
  router.change("DELETE /calendar/years/:year", remove_year)
  router.change("PUT /calendar/holidays/:day", put_holiday)
  router.change("DELETE /calendar/holidays/:day", remove_holiday)
}

data Saved is Json { years: List<YearRow>, holidays: List<HolidayRow> }

fn Saved.read(edit tx: Tx, as_of: AsOf) -> Saved {
  Saved {
    years: tx.all<YearRow>("select * from {as_of.years()} order by year"),
    holidays: tx.all<HolidayRow>("select * from {as_of.holidays()} order by day"),
  }
}

fn Saved.calendar(self) -> Calendar {
  years = @years.map(row => {
    TradingYear { number: row.year, first_day: row.first_day.day_number(), weeks: row.weeks }
  })

  Calendar(years, @holidays.map(row => Holiday { day: row.day.day_number(), name: row.name }))
}

pub fn load(edit tx: Tx, as_of: AsOf) -> Calendar {
  saved = Saved.read(edit tx, as_of)
  saved.calendar() catch _ { panic("the database only keeps a valid calendar") }
}

// Each change ends with this, which rolls it back and says why if the rows no longer make a
// calendar. Without it the database's own rules would refuse the change, but with a 500.
fn check_change(edit tx: Tx) {
  saved = Saved.read(edit tx, :now)
  _ = saved.calendar() catch e { fail refusal(e) }
}

fn refusal(why: CalendarError) -> error.Error {
  match why {
    :broken_run_of_years => error.conflict(
      "each year has to start the day after the year before it ends",
      code: "broken_run_of_years",
    )
    :holidays_clash =>
      error.conflict("holidays of one name have to be over 180 days apart", code: "holidays_clash")
  }
}

fn show_calendar(_: User, edit tx: Tx) -> Saved { Saved.read(edit tx, :now) }

data YearDetails is Json { first_day: SavedDate, weeks: WeekCount }

fn put_year(office: HeadOffice, edit tx: Tx, year: YearNumber, body: YearDetails) {
  tx.execute("""
    insert into {access.years_to_edit(office)} (year, first_day, weeks)
    values ({year}, {body.first_day}, {body.weeks})
    on conflict (year) do update set first_day = excluded.first_day, weeks = excluded.weeks
    """)
  check_change(edit tx)
}

// Sales in that year are kept, and are reported again once the calendar has their days.
fn remove_year(office: HeadOffice, edit tx: Tx, year: YearNumber) {
  tx.must_change("delete from {access.years_to_edit(office)} where year = {year}")
  check_change(edit tx)
}

data HolidayDetails is Json { name: Code }

fn put_holiday(office: HeadOffice, edit tx: Tx, day: SavedDate, body: HolidayDetails) {
  tx.execute("""
    insert into {access.holidays_to_edit(office)} (day, name) values ({day}, {body.name})
    on conflict (day) do update set name = excluded.name
    """)
  check_change(edit tx)
}

fn remove_holiday(office: HeadOffice, edit tx: Tx, day: SavedDate) {
  tx.must_change("delete from {access.holidays_to_edit(office)} where day = {day}")
  check_change(edit tx)
}
