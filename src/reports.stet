// The routes for reports. Each is worked out afresh, from one snapshot of the database.
import json { Json }
import time { Date }
import server/db { Tx }
import server/http { SignedIn }
import server/verbs { Verbs }
import ./calendars
import ./core/calendar { Calendar }
import ./core/days { Day, date_of }
import ./core/pairing { Basis }
import ./core/reason { Reason }
import ./core/slots { Slot }
import ./periods { WantedPeriod }

pub fn add_routes(edit router: http.Router<Text>) { router.query("GET /reports/pairs", show_pairs) }

data CalendarDay is Json { day: Date, year: Int, week: Int, holiday: Text? }

// It has a `basis` if it has both days, and otherwise a `reason`.
data Pair is Json {
  this_year: CalendarDay?,
  last_year: CalendarDay?,
  basis: Basis?,
  reason: Reason?,
}

data Pairs is Json { pairs: List<Pair> }

fn show_pairs(_: SignedIn<Text>, edit tx: Tx, wanted: WantedPeriod) -> Pairs {
  calendar = calendars.load(edit tx)
  lined_up = slots.line_up(calendar, wanted.within(calendar))
  Pairs { pairs: lined_up.map(slot => Pair.of(calendar, slot)) }
}

fn Pair.of(calendar: Calendar, slot: Slot) -> Pair {
  this_year = slot.this_year().map(day => CalendarDay.of(calendar, day))
  last_year = slot.last_year().map(day => CalendarDay.of(calendar, day))
  match slot {
    :pair(_, _, basis) => Pair { this_year, last_year, basis, reason: none }
    :this_year_only(_, reason) | :last_year_only(_, reason) => Pair {
      this_year,
      last_year,
      basis: none,
      reason,
    }
  }
}

fn CalendarDay.of(calendar: Calendar, day: Day) -> CalendarDay {
  week = calendar.week_of(day) else panic("a slot's days are in the calendar")
  CalendarDay {
    day: date_of(day),
    year: week.year,
    week: week.number,
    holiday: calendar.holidays.get(day),
  }
}
