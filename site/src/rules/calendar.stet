// The colony's time is counted in ticks. An ant takes one step in each.

pub const hour = 20
pub const day = 24 * hour

// The queen arrives at eight in the morning.
pub const arrival = 8 * hour

pub fn day_number(tick: Int) -> Int { tick / day + 1 }

pub fn time_of_day(tick: Int) -> Int { tick % day }

pub fn hour_of_day(tick: Int) -> Int { tick % day / hour }

pub fn date(tick: Int) -> Text { "Day {day_number(tick)}, {hour_of_day(tick).zero_pad(2)}:00" }

// Runs from 0 at midnight to 100 at noon, and back.
pub fn daylight(tick: Int) -> Int { 100 - (tick.floor_mod(day) - day / 2).abs() * 200 / day }

expect (day_number(arrival), hour_of_day(arrival)) == (1, 8)
expect (day_number(day), hour_of_day(day)) == (2, 0)
expect (daylight(0), daylight(6 * hour), daylight(12 * hour)) == (0, 50, 100)
