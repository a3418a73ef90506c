import json { Json }

// Why a store's day is left out of the comparison.
pub type Reason =
  | extra_week            // It's in week 53.
  | no_last_year          // The calendar doesn't go back far enough.
  | unmatched_holiday     // It's a holiday that the other year doesn't have.
  | displaced_by_holiday  // It's an ordinary day, and the day that it would meet is a holiday.
  | not_yet_open
  | settling_in
  | closure
  | refit
  | not_submitted
  | no_trade  // Every line that was submitted for it is zero.

pub Reason is Json
