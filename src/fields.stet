// The types of the fields that several routes take.
import json { Json }
import sql { Row }
import time { Date }
import server/owned
import ./core/sales { Money }

// A short key that head office chooses, such as "leeds-2". It has just one spelling, so that
// "Easter" and "easter" can't become two holidays.
pub type Code = Text where is_code(it), "must be 1 to 40 lower-case letters, digits or hyphens"

pub type Name = Text where 1 <= it.char_count() <= 100

// Every date that's saved is one of these, which leaves room to go a year either way from it.
pub type SavedDate = Date where 1000 <= it.year <= 2999, "must be in the years 1000 to 2999"

// Net of refunds, so it may be negative.
pub type Amount = Money where -10_000_000_000 < it < 10_000_000_000

pub data Line is Json, Row { department: Code, amount: Amount }

// Reads a list's `after` and `limit` from the query string.
pub type Paging = owned.Wanted<500>

fn is_code(text: Str) -> Bool {
  1 <= text.size <= 40 and text.bytes.all(byte => byte is 'a'..='z' | '0'..='9' | '-')
}
