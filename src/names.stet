// The ids and texts that callers supply.

// An id that the game or the admin chooses. It's safe in a path as it is, and its case matters.
pub type Name = Text where is_name(it), "must be 1 to 64 letters, digits, hyphens or underscores"

pub type PlayerId = Name
pub type SeasonId = Name
pub type MatchId = Name

// A reason or a statement that a person writes.
pub type Remark = Text
  where not it.is_blank() and it.char_count() <= 2_000,
    "must be 1 to 2,000 characters, and not blank"

fn is_name(text: Str) -> Bool {
  1 <= text.size <= 64 and text.bytes.all(c => c.is_letter() or c.is_digit() or c is '-' | '_')
}

expect is_name("eu-west_1") and not is_name("") and not is_name("a/b")
expect is_name("a".repeat(64)) and not is_name("a".repeat(65))
