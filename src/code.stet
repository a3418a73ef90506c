// How head office names a store, a region or a department.

// A short key that head office chooses, such as "leeds-2". It has just one spelling, so that
// "Bakery" and "bakery" can't become two departments.
pub type Code = Text where is_code(it), "must be 1 to 40 lower-case letters, digits or hyphens"

pub type Name = Text where 1 <= it.char_count() <= 100

fn is_code(text: Str) -> Bool {
  1 <= text.size <= 40 and text.bytes.all(byte => byte is 'a'..='z' | '0'..='9' | '-')
}
