// Chooses the advice, which words.stet then puts into words.
import ./brood { Complaint, Stage }
import ./calendar { day, hour }
import ./census
import ./climate
import ./farm { Farm }
import ./flight
import ./grid
import ./world { World }

// What the keeper may need to know, with the most pressing first.
pub type Situation =
  | waiting_to_be_fed
  | queen_digging
  | first_brood
  | out_of_food
  | seeds_waiting
  | moving_brood
  | uneasy(Stage, Complaint)
  | cocoons_too_deep
  | queen_waiting_for_seeds
  | queen_waiting
  | ready_to_fly
  | thriving

// The first of them that holds.
pub fn situation(farm: Farm) -> Situation {
  spec larvae = farm.world.brood.count(young => young.stage == :larva)
  spec starving = farm.world.brood.count(young => young.is_starving())
  spec is_dire = starving > 0 and starving >= larvae - starving

  // All is never well while half or more of the larvae are starving, or the queen has waited a day.
  claim if is_dire { result != :thriving }
  claim if farm.world.queen.hungry_for >= 24 * hour { result != :thriving }

  // If there's food for the larvae, nothing else is said first.
  claim (result == :waiting_to_be_fed) == (is_dire and not farm.world.larder.piles.is_empty())

  // The queen is only said to be waiting if she has waited a day, and there's food for her.
  claim if result == :queen_waiting {
    farm.world.queen.hungry_for >= 24 * hour and not farm.world.larder.piles.is_empty()
  }

  // Word of a flight takes the place of "doing well", when a fed winged queen lacks the weather.
  spec door = farm.world.climate.at(grid.door, farm.world.now)
  spec is_held_back = (door.warmth < 280 or door.moisture < 50)
    and any _, winged in farm.world.winged { farm.world.now - winged.last_meal < 48 * hour }
  claim if result is :thriving | :ready_to_fly { (result == :ready_to_fly) == is_held_back }
  claim if is_dire or farm.world.queen.hungry_for >= 24 * hour { result != :ready_to_fly }

  world = farm.world
  is_granary_bare = world.larder.piles.is_empty()
  if are_larvae_waiting(world) { return :waiting_to_be_fed }
  if world.queen.eggs_laid == 0 { return :queen_digging }
  if not world.has_had_workers() { return :first_brood }
  if is_granary_bare and world.larder.seeds.is_empty() { return :out_of_food }
  if is_granary_bare and is_famine(world) { return :seeds_waiting }
  if world.brood.count(young => young.is_held) >= 2 { return :moving_brood }
  if trouble_with_beds(farm) is some(trouble) { return trouble }
  if is_granary_bare and is_queen_neglected(world) { return :queen_waiting_for_seeds }
  if is_queen_neglected(world) { return :queen_waiting }
  if wants_flying_weather(world) { return :ready_to_fly }
  :thriving
}

// Whether advice that was given a moment ago would now hide that the larvae or the queen go unfed.
pub fn hides_hunger(earlier: Situation, farm: Farm) -> Bool {
  // The page never holds on to word that all is well, once the queen has waited a day.
  claim if earlier == :thriving and farm.world.queen.hungry_for >= 24 * hour { result }

  match earlier {
    :thriving | :ready_to_fly => is_queen_neglected(farm.world) or are_larvae_starving(farm.world)
    :waiting_to_be_fed => false
    else => are_larvae_waiting(farm.world)
  }
}

// Whether half or more of them are, including any that are being carried.
fn are_larvae_starving(world: World) -> Bool {
  starving = world.brood.count(young => young.is_starving())
  starving > 0 and 2 * starving >= world.brood.count(young => young.stage == :larva)
}

// Whether they're starving though there's food stored.
fn are_larvae_waiting(world: World) -> Bool {
  not world.larder.piles.is_empty() and are_larvae_starving(world)
}

// A larva that's being carried isn't among the famished mouths, so the larvae are counted too.
fn is_famine(world: World) -> Bool {
  are_larvae_starving(world) or not world.famished_mouths().is_empty()
}

fn is_queen_neglected(world: World) -> Bool { world.queen.hungry_for >= day }

// This is about the earliest stage of brood of which most are uneasy.
fn trouble_with_beds(farm: Farm) -> Situation? {
  for stage in Stage.all {
    report = census.brood_report(farm, stage)
    if 2 * report.content < report.count and report.commonest is some(complaint) {
      is_too_deep = stage == :cocoon and complaint == :wet and are_cocoons_too_deep(farm.world)
      return if is_too_deep { :cocoons_too_deep } else { :uneasy(stage, complaint) }
    }
  }

  none
}

// Whether half or more of those that are too wet would still be if their sand dried out.
fn are_cocoons_too_deep(world: World) -> Bool {
  beds = world.brood.filter(young => young.stage == :cocoon).map(young => young.bed)
  wet = beds.filter(bed => brood.complaint(:cocoon, world.climate.at(bed, world.now)) == :wet)
  2 * wet.count(bed => climate.unwatered_moisture(bed) > Stage.cocoon.dampest) >= wet.size
}

fn wants_flying_weather(world: World) -> Bool {
  world.winged.any((_, winged) => not winged.is_hungry(world.now))
    and not flight.is_door_warm_and_damp(world)
}
