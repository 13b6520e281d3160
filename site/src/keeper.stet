// The farm that the page is keeping, and the clock that drives it.
import ./rules/farm { Farm }

// At this rate, a day in the farm takes a minute.
const ticks_per_second = 8.0

pub var farm = Farm(Random.below(1_000_000_000))

// The part of a tick that has passed since the last whole one.
var spare_time = 0.0

// Lets some real time pass, and returns how many ticks that's worth.
pub fn advance(seconds: F64) -> F64 {
  ticks = seconds * ticks_per_second
  @spare_time += ticks
  while @spare_time >= 1.0 {
    @farm.tick()
    @spare_time -= 1.0
  }

  ticks
}
