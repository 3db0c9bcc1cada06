// How things in the factory are named and numbered.

// A line's name, an operation's id or a unit's serial number. It needs no escaping in a path.
pub type Name = Text
  where is_name(it),
    "must be 1 to 64 letters, digits, dots, hyphens or underscores, and not begin with a dot"

// Stations are numbered from 1, in the order that a unit meets them.
pub type Station = Int where 1 <= it <= 100

fn is_name(text: Str) -> Bool {
  1 <= text.size <= 64
    and not text.starts_with(".")
    and text.bytes.all(byte => byte.is_letter() or byte.is_digit() or byte is '.' | '-' | '_')
}

expect is_name(each("a", "SN-2027_001.b", "x".repeat(64)))
expect not is_name(each("", "..", "a/b", "a b", "é", "x".repeat(65)))
