// Whether a store's day can fairly be compared, and if not, why.
import json { Json }
import sql { Row }
import ./days { Day }
import ./reason { Reason }
import ./slots { Slot }

pub type DisruptionKind = refit | closure
pub DisruptionKind is Json
pub DisruptionKind is Row

// Both ends are included. With no last day, it goes on for good, or until someone gives it one.
pub data Disruption { kind: DisruptionKind, first_day: Day, last_day: Day? }

// All that decides which of a store's days qualify.
pub data History {
  opened_on: Day,
  settling_days: Size,
  disruptions: List<Disruption>,
  submitted: Set<Day>,
}

// `day` is the one that's at fault, which may be in either year.
pub data Exclusion { reason: Reason, day: Day }

pub spec fn qualifies(store: History, day: Day) -> Bool {
  day >= store.opened_on + store.settling_days
    and store.submitted.has(day)
    and every disruption in store.disruptions {
      day < disruption.first_day or (disruption.last_day is some(last) and day > last)
    }
}

// Returns why the store's sales in this slot are left out, or none if they're compared.
pub fn exclusion(store: History, slot: Slot) -> Exclusion? {
  claim (result is none)
    == (slot is :pair(day, last_year, _) and qualifies(store, day) and qualifies(store, last_year))

  // A day that qualifies never gets the blame for its pair.
  claim if slot is :pair(day, last_year, _) and result is some(found) {
    (found.day == day or found.day == last_year) and not qualifies(store, found.day)
  }

  match slot {
    :this_year_only(day, reason) | :last_year_only(day, reason) => Exclusion { reason, day }

    // What head office recorded comes first, since it usually explains why sales are missing.
    :pair(day, last_year, _) => store.recorded_fault(day)
      else store.recorded_fault(last_year)
      else store.missing_sales(day)
      else store.missing_sales(last_year)
  }
}

fn History.recorded_fault(self, day: Day) -> Exclusion? {
  if day < @opened_on { return Exclusion { reason: :not_yet_open, day } }
  if @has(:closure, day) { return Exclusion { reason: :closure, day } }
  if @has(:refit, day) { return Exclusion { reason: :refit, day } }
  if day - @opened_on < @settling_days { return Exclusion { reason: :settling_in, day } }
  none
}

fn History.has(self, kind: DisruptionKind, day: Day) -> Bool {
  @disruptions.any(each => each.kind == kind and each.first_day <= day <= (each.last_day else day))
}

fn History.missing_sales(self, day: Day) -> Exclusion? {
  if @submitted.has(day) { none } else { Exclusion { reason: :not_submitted, day } }
}
