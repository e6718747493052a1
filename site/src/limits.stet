// The whole numbers that each field takes, and how they're read from what's typed.
import unicode
import ./layout { Arrivals, Meters }
import ./plan { LiftRate, RushMinutes }

pub data Limits { low: Int, high: Int }

pub const arrivals = Limits { low: 0, high: 4000 }
pub const lift_rate = Limits { low: 300, high: 6000 }
pub const rush_minutes = Limits { low: 5, high: 90 }
pub const site_size = Limits { low: 10, high: 48 }

// The numbers that a field names are just those that a plan can hold.
claim every number: Int {
  arrivals.has(number) == (Arrivals.of(number) is not none)
    and lift_rate.has(number) == (LiftRate.of(number) is not none)
    and rush_minutes.has(number) == (RushMinutes.of(number) is not none)
    and site_size.has(number) == (Meters.of(number) is not none)
}

fn Limits.has(self, number: Int) -> Bool { @low <= number <= @high }

pub fn Limits.read(self, typed: Str) -> Int? {
  claim if result is some(number) { @has(number) }

  number = try whole_number(typed)
  if @has(number) { number } else { none }
}

// It may have any script's digits, and commas where the page itself would write them.
fn whole_number(typed: Str) -> Int? {
  var text = ""
  for char in unicode.trim(typed).chars {
    if unicode.digit_value(char) is some(digit) {
      text.add("{digit}")
    } else {
      text.push_char(char)
    }
  }

  number = try text.replace(",", "").to_int()
  if not text.has(',') or text == number.with_commas() { number } else { none }
}
