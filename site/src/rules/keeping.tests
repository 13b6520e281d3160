// The ways in which tests keep a farm from day to day. A farm has its care each morning, at the
// hour when the queen arrived.
import ./calendar { arrival, day }
import ./climate { Lamp }
import ./farm { Farm, Tidings }
import ./fixtures { at }
import ./grid { door_column }

// This is 0 on the first morning.
pub fn days_kept(farm: Farm) -> Int { (farm.world.now - arrival) / day }

pub fn give_a_pinch(edit farm: Farm) { _ = farm.scatter_seeds(door_column + 16) }

// A pinch of seeds a day, on each side of the door in turn, and a drop every third day.
pub fn feed_and_water(edit farm: Farm) {
  _ = farm.scatter_seeds(if days_kept(farm) % 2 == 0 { 30 } else { 58 })
  if days_kept(farm) % 3 == 0 { farm.drip(at(46, 30)) }
}

// The best care: a pinch of seeds a day, the lamp over the door and four notches down, and every
// third day a drop 16 cells below the door and two to its left.
pub fn look_after(edit farm: Farm) {
  give_a_pinch(edit farm)
  farm.move_lamp(Lamp { column: door_column, lowering: 4 })
  if days_kept(farm) % 3 == 0 { farm.drip(at(40, 30)) }
}

// Lets a tick pass, after the day's care if it's time for that.
pub fn tick_with(edit farm: Farm, care: fn(edit Farm)) -> ignorable Tidings {
  if calendar.time_of_day(farm.world.now) == arrival { care(edit farm) }
  farm.tick()
}

pub fn keep(edit farm: Farm, days: Int, care: fn(edit Farm)) {
  for _ in 0..days * day { tick_with(edit farm, care) }
}

pub fn kept_for(days: Int, seed: Int = 1, care: fn(edit Farm) = feed_and_water) -> Farm {
  var farm = Farm(seed)
  keep(edit farm, days, care)
  farm
}

// Lets time pass with no care.
pub fn run_for(edit farm: Farm, ticks: Int) {
  for _ in 0..ticks { farm.tick() }
}
