// The week that both centuries live through together. A time counts the minutes since Monday began.

pub const hour = 60
const day_length = 24 * hour
const dawn = 8 * hour
const dusk = 20 * hour

pub table Day | title: Str {
  monday      | "Monday"
  tuesday     | "Tuesday"
  wednesday   | "Wednesday"
  thursday    | "Thursday"
  friday      | "Friday"
}

// Nights are skipped, so a time is always between dawn and dusk.
pub type Time = Int where 0 <= it < 5 * day_length and dawn <= it % day_length <= dusk

pub fn Day.at(self, o_clock: Int) -> Time { Int(self) * day_length + o_clock * hour }
pub fn Day.dawn(self) -> Time { Int(self) * day_length + dawn }
pub fn Day.dusk(self) -> Time { Int(self) * day_length + dusk }
pub fn Day.next(self) -> Day? { Day.all.get(Int(self) + 1) }

pub fn day_of(time: Time) -> Day { Day.all[time / day_length] }

// How much of the day has gone, from 0 at dawn to 1 at dusk.
pub fn daylight_spent(time: Time) -> F64 { F64(time % day_length - dawn) / F64(dusk - dawn) }

pub fn calendar_year(years_on: Int) -> Int { 1927 + years_on }

pub fn clock_text(time: Time) -> Text {
  "{(time % day_length / hour).zero_pad(2)}:{(time % hour).zero_pad(2)}"
}

expect clock_text(Day.wednesday.at(9) + 5) == "09:05"
expect day_of(Day.friday.dusk()) == :friday
