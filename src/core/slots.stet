// Sets a period beside last year, so that each day of both has exactly one place in a report.
import ./calendar { Calendar }
import ./days { Day, Period }
import ./pairing { Basis, counterpart, meets, year_of_weeks }
import ./reason { Reason }

pub type Slot =
  | pair(Day, Day, Basis)  // This year's day comes first.
  | this_year_only(Day, Reason)
  | last_year_only(Day, Reason)

// The claims about totals rest on these two, so a day that they dropped would go unnoticed there.
pub fn Slot.this_year(self) -> Day? {
  claim if self is :pair(day, _, _) | :this_year_only(day, _) {
    result == day
  } else {
    result is none
  }

  match self {
    :pair(day, _, _) | :this_year_only(day, _) => day
    :last_year_only(_, _) => none
  }
}

pub fn Slot.last_year(self) -> Day? {
  claim if self is :pair(_, day, _) | :last_year_only(day, _) {
    result == day
  } else {
    result is none
  }

  match self {
    :pair(_, day, _) | :last_year_only(day, _) => day
    :this_year_only(_, _) => none
  }
}

// Returns a slot for each day of the period, in order. After those come the days from 52 weeks
// earlier that no day is paired with, in this period or any other. So the reports for two periods
// add up to the report for both.
pub fn line_up(calendar: Calendar, period: Period) -> List<Slot> {
  spec length = period.last - period.first + 1

  // Each day of the period has one slot, which is a pair just when the day has a counterpart.
  claim result.size >= length
  claim every at in 0..length { fits(calendar, period.first + at, result[at]) }
  claim every at in 0..length {
    every day: Day {
      (result[at].last_year() == day) == meets(calendar, period.first + at, day)
    }
  }

  claim every at in length..result.size { result[at] is :last_year_only(_, _) }

  // The rest are all of last year's unpaired days, and no others.
  claim every day in period.first..period.last + 1 {
    if is_unpaired(calendar, day - 364) { is_listed_alone(result, day - 364) }
  }

  claim every slot in result { belongs(calendar, period, slot) }

  // No day of last year has two slots.
  claim has_no_repeats(result)

  var slots = List<Slot>()
  for day in period.first..period.last + 1 { slots.push(slot_of(calendar, day)) }

  for day in period.first..period.last + 1 {
    invariant every at in length..slots.size {
      slots[at] is :last_year_only(left, _) and left < day - year_of_weeks
    }

    if left_over(calendar, day) is some(slot) { slots.push(slot) }
  }

  slots
}

spec fn fits(calendar: Calendar, day: Day, slot: Slot) -> Bool {
  match slot {
    :pair(this_year, last_year, basis) =>
      this_year == day and counterpart(calendar, day) == :found(last_year, basis)
    :this_year_only(this_year, reason) =>
      this_year == day and counterpart(calendar, day) == :missing(reason)
    :last_year_only(_, _) => false
  }
}

// Whether `day` stands beside the one 52 weeks after it, and yet is no day's counterpart.
spec fn is_unpaired(calendar: Calendar, day: Int) -> Bool {
  calendar.has_day(day)
    and not calendar.has_extra_day(day + 364)
    and every other: Day { not meets(calendar, other, day) }
}

spec fn is_listed_alone(slots: [Slot], day: Int) -> Bool {
  slots.any(slot => slot is :last_year_only(left, _) and left == day)
}

spec fn belongs(calendar: Calendar, period: Period, slot: Slot) -> Bool {
  match slot {
    :pair(day, last_year, _) =>
      period.first <= day <= period.last and meets(calendar, day, last_year)
    :this_year_only(day, _) => period.first <= day <= period.last
    :last_year_only(day, reason) => period.first <= day + 364 <= period.last
      and is_unpaired(calendar, day)
      and reason
        == (if calendar.holidays.has(day) { :unmatched_holiday } else { :displaced_by_holiday })
  }
}

pub spec fn has_no_repeats(slots: [Slot]) -> Bool {
  every at, slot in slots {
    every earlier in 0..at {
      slot.last_year() is none or slot.last_year() != slots[earlier].last_year()
    }
  }
}

fn slot_of(calendar: Calendar, day: Day) -> Slot {
  match counterpart(calendar, day) {
    :found(last_year, basis) => :pair(day, last_year, basis)
    :missing(reason) => :this_year_only(day, reason)
  }
}

// Returns a slot for the day 52 weeks before `day`, if that would otherwise be in no report.
fn left_over(calendar: Calendar, day: Day) -> Slot? {
  claim if result is some(slot) {
    slot is :last_year_only(left, _) and left == day - year_of_weeks
  }

  claim every other: Day {
    if counterpart(calendar, other) returns found {
      if result is not none and found is :found(taken, _) { taken != day - year_of_weeks }
    }
  }

  claim (result is not none) == is_unpaired(calendar, day - 364)
  claim if result is some(:last_year_only(left, why)) {
    if calendar.holidays.has(left) {
      why == :unmatched_holiday
    } else {
      why == :displaced_by_holiday
    }
  }

  usual = day - year_of_weeks

  // For week 53, that day is in week 1 of the same year.
  if pairing.is_in_extra_week(calendar, day) or not calendar.covers(usual) { return none }
  if pairing.is_a_counterpart(calendar, usual) { return none }

  reason: Reason = if calendar.is_holiday(usual) {
    :unmatched_holiday
  } else {
    :displaced_by_holiday
  }

  :last_year_only(usual, reason)
}

// So a sale of last year is never counted in the reports of two periods that don't overlap.
pub proof fn periods_share_no_day(calendar: Calendar, earlier: Period, later: Period) {
  require earlier.last < later.first

  claim every one in line_up(calendar, earlier) {
    every another in line_up(calendar, later) {
      one.last_year() is none or one.last_year() != another.last_year()
    }
  }
}

// So a report for a period that's closed has no day that's still open.
pub proof fn no_day_is_after_the_period(calendar: Calendar, period: Period) {
  claim every slot in line_up(calendar, period) {
    (slot.this_year() else period.last) <= period.last
      and (slot.last_year() else period.last) <= period.last
  }
}
