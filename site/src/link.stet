// A week's number is its seed, so it's all that a link has to carry.
import ./journal { Logged }

pub const week_count = 1_000_000_000

// It opens with parties of 24, 18 and 20, which can all sail in just one way.
pub const first_week = 2096

pub type WeekNumber = Int where 0 <= it < week_count

// The week that this names, when it follows `week=` in a link.
pub fn number_in(text: Str) -> WeekNumber? {
  claim if result is not none {
    not text.is_empty() and text.bytes.all(byte => '0' <= byte <= '9')
  }

  WeekNumber.of(try text.bytes.parse_digits(10))
}

// Every week's number names that week, and no other whole number names any.
pub proof fn reads_back(number: Int) {
  claim match number_in("{number}") {
    some(named) => named == number and 0 <= number <= 999_999_999
    none => number < 0 or number > 999_999_999
  }
}

// The week that a link starts.
pub fn open(number: WeekNumber, practiced: [Int]) -> Logged {
  claim result.journal.seed == number and result.journal.entries.is_empty()
  claim result.journal.is_practice == practiced.has(number)

  var opened = Logged(number)
  opened.mark_if_practiced(practiced)
  opened
}
