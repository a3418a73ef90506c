// The report of each day's counterpart.
import json { Json }
import time { Date }
import server/db { Tx }
import server/http
import ../access { User }
import ../core/calendar { Calendar }
import ../core/days { Day, date_of }
import ../core/pairing { Basis }
import ../core/reason { Reason }
import ../core/slots { Slot }
import ../periods { WantedPeriod }
import ./parameters { Scope, WantedClose, check_parameters }

data CalendarDay is Json { day: Date, year: Int, week: Int, holiday: Text? }

// It has a `basis` if it has both days, and otherwise a `reason`.
data Pair is Json {
  this_year: CalendarDay?,
  last_year: CalendarDay?,
  basis: Basis?,
  reason: Reason?,
}

pub data Pairs is Json { pairs: List<Pair> }

pub fn show_pairs(
  _: User,
  edit tx: Tx,
  request: http.Request,
  wanted: WantedPeriod,
  at: WantedClose,
) -> Pairs {
  check_parameters(request, wanted, at)
  scope = Scope.read(edit tx, wanted, at.close)
  Pairs { pairs: scope.slots.map(slot => Pair.of(scope.calendar, slot)) }
}

fn Pair.of(calendar: Calendar, slot: Slot) -> Pair {
  this_year = slot.this_year().map(day => CalendarDay.of(calendar, day))
  last_year = slot.last_year().map(day => CalendarDay.of(calendar, day))
  match slot {
    :pair(_, _, basis) => Pair { this_year, last_year, basis, reason: none }
    :this_year_only(_, reason) | :last_year_only(_, reason) => Pair {
      this_year,
      last_year,
      basis: none,
      reason,
    }
  }
}

fn CalendarDay.of(calendar: Calendar, day: Day) -> CalendarDay {
  week = calendar.week_of(day) else panic("a slot's days are in the calendar")
  CalendarDay {
    day: date_of(day),
    year: week.year,
    week: week.number,
    holiday: calendar.holidays.get(day),
  }
}
