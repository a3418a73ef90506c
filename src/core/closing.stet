// When the books may be closed.
import ./days { Day }

pub type CloseRefusal = not_ended | already_closed

// `closed_to` is the latest close's last day, if there has been a close.
pub fn is_closed(day: Day, closed_to: Day?) -> Bool { closed_to is some(last) and day <= last }

// Returns why the books can't be closed up to `last_day`, or none if they can. `today` is the date
// in the time zone that's furthest ahead.
pub fn refusal(last_day: Day, today: Day, closed_to: Day?) -> CloseRefusal? {
  claim (result == :not_ended) == (last_day >= today)
  claim (result is none) == (last_day < today and last_day >= (closed_to else last_day))

  // No close opens a day again, or closes one that's still going on everywhere.
  claim if result is none {
    every day: Day {
      if is_closed(day, closed_to) { is_closed(day, last_day) }
    }
  }

  claim if result is none { not is_closed(today, last_day) }

  if last_day >= today { return :not_ended }
  if closed_to is some(last) and last_day < last { return :already_closed }
  none
}
