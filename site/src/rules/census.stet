// The figures that the page shows about a farm.
import json { Json }
import ./brood { Complaint, Stage }
import ./calendar { day, hour }
import ./climate
import ./farm { Farm }
import ./flight
import ./grid
import ./mind { Job }
import ./upbringing { Upbringing }
import ./world { World }

pub fn workers_doing(farm: Farm, job: Job?) -> Int {
  farm.ants.count(ant => ant.is_worker() and ant.mind.job() == job)
}

// `commonest` is the complaint that most of the uneasy ones have.
pub data BroodReport { count: Int, content: Int, commonest: Complaint? }

pub fn brood_report(farm: Farm, stage: Stage) -> BroodReport {
  world = farm.world
  beds = world.brood.filter(young => young.stage == stage).map(young => young.bed)
  complaints = beds.filter_map(bed => brood.complaint(stage, world.climate.at(bed, world.now)))
  BroodReport {
    count: beds.size,
    content: beds.size - complaints.size,
    commonest: complaints.max_by(complaint => complaints.count(other => other == complaint)),
  }
}

// `stage` is none once she has her wings.
pub data Royal { key id: Int, stage: Stage?, upbringing: Upbringing }

// The winged queens in the box, and then the royal brood.
pub fn royals(farm: Farm) -> List<Royal> {
  winged = farm.ants.filter_map(ant => {
    Royal { id: ant.id, stage: none, upbringing: (try ant.wings).upbringing }
  })

  winged + farm.world.brood.filter_map(young => {
    Royal { id: young.id, stage: young.stage, upbringing: try young.upbringing }
  })
}

// These three are counted separately, so anyone can see that they add up.
pub data SandReport { dug: Int, on_mound: Int, carried: Int }

pub fn sand_report(farm: Farm) -> SandReport {
  ground = farm.world.ground
  SandReport {
    dug: ground.hollow_size(),
    on_mound: ground.mound_size(),
    carried: farm.ants.count(ant => ant.body.grain() is not none),
  }
}

pub fn chamber_count(farm: Farm) -> Int { farm.world.nest.dug_chambers(farm.world.ground).size }

// Totals since the queen arrived. Two of these tell what happened in between.
pub data Progress is Json {
  now: Int,
  workers_raised: Int,
  grains_dug: Int,
  chambers: Int,
  flights: Int = 0,
}

pub fn progress(farm: Farm) -> Progress {
  emerged = farm.world.queen.eggs_laid - farm.world.brood.size
  Progress {
    now: farm.world.now,
    workers_raised: emerged - farm.world.winged.size - farm.flown,
    grains_dug: sand_report(farm).dug,
    chambers: chamber_count(farm),
    flights: farm.flown,
  }
}

// What the keeper most needs to know.
pub type Situation =
  | queen_digging
  | first_brood
  | out_of_food
  | seeds_waiting
  | waiting_to_be_fed
  | moving_brood
  | uneasy(Stage, Complaint)
  | cocoons_too_deep
  | queen_waiting
  | ready_to_fly
  | thriving

// Whether half or more of them are, including any that are being carried.
fn are_larvae_starving(farm: Farm) -> Bool {
  starving = farm.world.brood.count(young => young.is_starving())
  starving > 0 and 2 * starving >= farm.world.brood.count(young => young.stage == :larva)
}

fn is_queen_neglected(farm: Farm) -> Bool { farm.world.queen.hungry_for >= day }

// Whether half or more of those that are too wet would still be if their sand dried out.
fn are_cocoons_too_deep(farm: Farm) -> Bool {
  world = farm.world
  beds = world.brood.filter(young => young.stage == :cocoon).map(young => young.bed)
  wet = beds.filter(bed => brood.complaint(:cocoon, world.climate.at(bed, world.now)) == :wet)
  2 * wet.count(bed => climate.unwatered_moisture(bed) > Stage.cocoon.dampest) >= wet.size
}

fn wants_flying_weather(world: World) -> Bool {
  world.winged.any((_, winged) => not winged.is_hungry(world.now))
    and not flight.is_door_warm_and_damp(world)
}

// Whether advice that was given a moment ago would now hide that the larvae or the queen go unfed.
pub fn hides_hunger(earlier: Situation, farm: Farm) -> Bool {
  // The page never holds on to word that all is well, once the queen has waited a day.
  claim if earlier == :thriving and farm.world.queen.hungry_for >= 24 * hour { result }

  was_well = earlier is :thriving | :ready_to_fly
  if was_well and is_queen_neglected(farm) { return true }
  if not are_larvae_starving(farm) { return false }
  if farm.world.larder.piles.is_empty() { was_well } else { earlier != :waiting_to_be_fed }
}

pub fn situation(farm: Farm) -> Situation {
  spec larvae = farm.world.brood.count(young => young.stage == :larva)
  spec starving = farm.world.brood.count(young => young.is_starving())
  spec is_dire = starving > 0 and starving >= larvae - starving

  // All is never well while half or more of the larvae are starving, or the queen has waited a day.
  claim if is_dire { result != :thriving }
  claim if farm.world.queen.hungry_for >= 24 * hour { result != :thriving }

  // If there's food for the larvae, nothing else is said first.
  claim (result == :waiting_to_be_fed) == (is_dire and not farm.world.larder.piles.is_empty())

  // The queen is only said to be waiting if she has waited a day, and there's food for her.
  claim if result == :queen_waiting {
    farm.world.queen.hungry_for >= 24 * hour and not farm.world.larder.piles.is_empty()
  }

  // Word of a flight takes the place of "doing well", when a fed winged queen lacks the weather.
  spec door = farm.world.climate.at(grid.door, farm.world.now)
  spec is_held_back = (door.warmth < 280 or door.moisture < 50)
    and any _, winged in farm.world.winged { farm.world.now - winged.last_meal < 48 * hour }
  claim if result is :thriving | :ready_to_fly { (result == :ready_to_fly) == is_held_back }
  claim if is_dire or farm.world.queen.hungry_for >= 24 * hour { result != :ready_to_fly }

  world = farm.world
  is_starving = are_larvae_starving(farm)
  if is_starving and not world.larder.piles.is_empty() { return :waiting_to_be_fed }
  if world.queen.eggs_laid == 0 { return :queen_digging }
  if not world.has_had_workers() { return :first_brood }
  if world.larder.piles.is_empty() {
    if world.larder.seeds.is_empty() { return :out_of_food }
    if is_starving or not world.famished_mouths().is_empty() { return :seeds_waiting }
  }

  if world.brood.count(young => young.is_held) >= 2 { return :moving_brood }
  for stage in Stage.all {
    report = brood_report(farm, stage)
    if 2 * report.content < report.count and report.commonest is some(complaint) {
      is_too_deep = stage == :cocoon and complaint == :wet and are_cocoons_too_deep(farm)
      return if is_too_deep { :cocoons_too_deep } else { :uneasy(stage, complaint) }
    }
  }

  if is_queen_neglected(farm) {
    return if world.larder.piles.is_empty() { :seeds_waiting } else { :queen_waiting }
  }

  if wants_flying_weather(world) { :ready_to_fly } else { :thriving }
}
