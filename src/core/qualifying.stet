// Whether a store's day can fairly be compared, and if not, why.
import json { Json }
import sql { Row }
import ./days { Day }
import ./reason { Reason }
import ./slots { Slot }

pub type DisruptionKind = refit | closure
pub DisruptionKind is Json
pub DisruptionKind is Row

// Both ends are included. With no last day, it goes on for good, or until someone gives it one.
pub data Disruption { kind: DisruptionKind, first_day: Day, last_day: Day? }

// All that decides which of a store's days qualify.
pub data StoreFacts {
  opened_on: Day,
  settling_days: Size,
  disruptions: List<Disruption>,
  submitted: Set<Day>,
  days_of_zeros: Set<Day>,
}

// `day` is the one that's at fault, which may be in either year.
pub data Exclusion { reason: Reason, day: Day }

pub spec fn qualifies(store: StoreFacts, day: Day) -> Bool {
  day >= store.opened_on + store.settling_days
    and store.submitted.has(day)
    and not store.days_of_zeros.has(day)
    and every disruption in store.disruptions {
      day < disruption.first_day or (disruption.last_day is some(last) and day > last)
    }
}

spec fn is_disrupted(store: StoreFacts, kind: DisruptionKind, day: Day) -> Bool {
  any disruption in store.disruptions {
    disruption.kind == kind
      and day >= disruption.first_day
      and not (disruption.last_day is some(last) and day > last)
  }
}

spec fn applies(store: StoreFacts, reason: Reason, day: Day) -> Bool {
  match reason {
    :not_yet_open => day < store.opened_on
    :settling_in => store.opened_on <= day < store.opened_on + store.settling_days
    :closure => is_disrupted(store, :closure, day)
    :refit => is_disrupted(store, :refit, day)
    :not_submitted => not store.submitted.has(day)
    :no_trade => store.days_of_zeros.has(day)
    :extra_week | :no_last_year | :unmatched_holiday | :displaced_by_holiday => false
  }
}

// The order in NOTES.md, in which the lowest comes first.
spec fn rank(reason: Reason, is_this_year: Bool) -> Int {
  (this_year, last_year) = match reason {
    :extra_week | :no_last_year | :unmatched_holiday | :displaced_by_holiday => (0, 0)
    :not_yet_open => (1, 5)
    :closure => (2, 6)
    :refit => (3, 7)
    :settling_in => (4, 8)
    :not_submitted => (9, 10)
    :no_trade => (11, 12)
  }

  if is_this_year { this_year } else { last_year }
}

// Returns why the store's sales in this slot are left out, or none if they're compared.
pub fn exclusion(store: StoreFacts, slot: Slot) -> Exclusion? {
  claim (result is none)
    == (slot is :pair(day, last_year, _) and qualifies(store, day) and qualifies(store, last_year))

  // A day that qualifies never gets the blame for its pair.
  claim if slot is :pair(day, last_year, _) and result is some(found) {
    (found.day == day or found.day == last_year) and not qualifies(store, found.day)
  }

  // The reason is true of the day that's blamed, and is the first of all that apply.
  claim if slot is :pair(day, last_year, _) and result is some(found) {
    place = rank(found.reason, found.day == day)
    applies(store, found.reason, found.day) and every other: Reason {
      (not applies(store, other, day) or place <= rank(other, true))
        and (not applies(store, other, last_year) or place <= rank(other, false))
    }
  }

  // It's `no_trade` exactly when a day has only zeros, and neither day has any other fault.
  claim if slot is :pair(day, last_year, _) {
    (result?.reason == :no_trade)
      == ((store.days_of_zeros.has(day) or store.days_of_zeros.has(last_year))
        and every other: Reason {
          other == :no_trade or not (applies(store, other, day) or applies(store, other, last_year))
        })
  }

  claim if slot is :this_year_only(day, reason) | :last_year_only(day, reason) {
    result == Exclusion { reason, day }
  }

  match slot {
    :this_year_only(day, reason) | :last_year_only(day, reason) => Exclusion { reason, day }

    // What head office recorded comes first, since it usually explains why sales are missing.
    :pair(day, last_year, _) => store.recorded_fault(day)
      else store.recorded_fault(last_year)
      else store.missing_sales(day)
      else store.missing_sales(last_year)
      else store.no_trade(day)
      else store.no_trade(last_year)
  }
}

fn StoreFacts.recorded_fault(self, day: Day) -> Exclusion? {
  if day < @opened_on { return Exclusion { reason: :not_yet_open, day } }
  if @has(:closure, day) { return Exclusion { reason: :closure, day } }
  if @has(:refit, day) { return Exclusion { reason: :refit, day } }
  if day - @opened_on < @settling_days { return Exclusion { reason: :settling_in, day } }
  none
}

fn StoreFacts.has(self, kind: DisruptionKind, day: Day) -> Bool {
  @disruptions.any(each => each.kind == kind and each.first_day <= day <= (each.last_day else day))
}

fn StoreFacts.missing_sales(self, day: Day) -> Exclusion? {
  if @submitted.has(day) { none } else { Exclusion { reason: :not_submitted, day } }
}

fn StoreFacts.no_trade(self, day: Day) -> Exclusion? {
  if @days_of_zeros.has(day) { Exclusion { reason: :no_trade, day } } else { none }
}
