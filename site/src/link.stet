// A week's number is its seed, so it's all that a link has to carry.

pub const week_count = 1_000_000_000

pub type WeekNumber = Int where 0 <= it < week_count

// The week that this names, when it follows `week=` in a link.
pub fn number_in(text: Str) -> WeekNumber? { WeekNumber.of(try text.bytes.parse_digits(10)) }
