// These watch a whole colony, tick by tick, for anything that breaks the rules of the brief. They
// compare the farm before and after each tick, and use none of the claims' spec functions.
import json
import random { Rng }
import ./ant { Ant }
import ./brood { Young }
import ./calendar { day }
import ./census
import ./climate { Lamp }
import ./farm { Farm }
import ./fixtures { kept_for }
import ./grid { Cell, distance }
import ./mind { Encounter }
import ./sand { Hue }
import ./world { World }

// How often each thing has happened, so that a test can't pass just by never seeing it.
pub data Sightings {
  moves: Int = 0,
  hatchings: Int = 0,
  deaths: Int = 0,
  climbs: Int = 0,
  famine_errands: Int = 0,
  duties_taken: Int = 0,
  // For each ant, how many ticks she has had something in her jaws.
  laden_for: Map<Int, Int> = Map(),
}

fn grains_of_each_color(farm: Farm) -> List<Int> {
  var counts = List.filled(Hue.all.size, 0)
  for grain in farm.world.ground.grains {
    if grain is some(hue) { counts[Int(hue)] += 1 }
  }

  for worker in farm.ants {
    if worker.body.load is :grain(hue) { counts[Int(hue)] += 1 }
  }

  counts
}

fn expect_sand_accounted_for(farm: Farm, at_first: [Int]) {
  sand = census.sand_report(farm)
  expect sand.dug == sand.on_mound + sand.carried
  expect grains_of_each_color(farm) == at_first
}

fn expect_better(young: Young, new_bed: Cell, old_bed: Cell, world: World) {
  expect brood.discomfort(young.stage, world.climate.at(new_bed, world.now))
    < brood.discomfort(young.stage, world.climate.at(old_bed, world.now))
  expect world.nest.floors(world.ground).has(new_bed)
}

fn expect_brood_well_handled(before: Farm, after: Farm, edit seen: Sightings) {
  world = after.world
  for young in world.brood {
    expect after.ants.count(nurse => nurse.body.load == :young(young.id)) == Int(young.is_held)
    old_bed = before.world.brood.first_where(other => other.id == young.id)?.bed else continue
    if young.bed == old_bed { continue }
    expect_better(young, young.bed, old_bed, world)
    expect before.ants.any(ant => ant.body.load == :young(young.id) and ant.body.place == young.bed)
    seen.moves += 1
  }

  for young in before.world.brood {
    if world.brood.any(other => other.id == young.id) { continue }
    expect young.stage == :cocoon and after.ants.any(worker => worker.id == young.id)
    seen.hatchings += 1
  }
}

fn expect_fair_step(from: Cell, to: Cell, before: World, after: World, edit seen: Sightings) {
  if to == from { return }
  expect before.ground.is_open(to) or after.ground.is_open(to)
  if distance(from, to) == 1 and before.ground.is_open(from) { return }

  // A grain has been tipped on her, in this tick or an earlier one.
  expect not after.ground.is_open(from) and grid.column(to) == grid.column(from)
  expect grid.row(to) < grid.row(from) < grid.surface_row
  seen.climbs += 1
}

fn expect_fair_lift(earlier: Ant, nurse: Ant, world: World) {
  :young(id) = nurse.body.load else return
  if earlier.body.load == :young(id) { return }
  young = world.brood.first_where(other => other.id == id) else panic("she holds no real brood")
  var here = nurse.body.place
  expect here == young.bed
  for step in nurse.body.route {
    expect distance(here, step) == 1 and world.ground.is_open(step)
    here = step
  }

  expect_better(young, here, young.bed, world)
}

// Whether there's anything at the place of a need that could have it.
fn is_real(met: Encounter, farm: Farm) -> Bool {
  world = farm.world
  has_brood = world.brood.any(young => young.bed == met.place and not young.is_held)
  has_mouth = has_brood or farm.queen().body.place == met.place
  has_winged_queen = farm.ants.any(other => other.is_winged() and other.body.place == met.place)
  match met.need {
    :hungry_mouth => has_mouth or has_winged_queen
    :famine => has_mouth and world.larder.stored() == 0
    :fretful_brood => has_brood
    :crowding => farm.ants.any(other => other.body.place == met.place)
    :open_face => world.nest.marked.has(met.place)
    :loose_seed => world.larder.seeds.any(seed => seed.column == grid.column(met.place))
  }
}

fn expect_own_encounter(met: Encounter, earlier: Ant, before: Farm) {
  if earlier.mind.knows(met) { return }
  expect distance(earlier.body.place, met.place) <= 3 and is_real(met, before)
}

fn expect_fair_choice(earlier: Ant, worker: Ant, before: Farm, edit seen: Sightings) {
  for memory in worker.mind.memories { expect_own_encounter(memory.encounter, earlier, before) }
  for duty in worker.mind.duties { expect_own_encounter(duty.encounter, earlier, before) }
  errand = worker.mind.errand else return
  expect_own_encounter(errand, earlier, before)
  if earlier.mind.errand is not none or worker.is_queen() { return }
  if errand.need == :famine { seen.famine_errands += 1 }
  if earlier.mind.duties.any(duty => duty.hours_off <= 0) {
    expect errand.is_unmet
    seen.duties_taken += 1
  }
}

fn expect_load_delivered(worker: Ant, edit seen: Sightings) {
  // An ant who had a load but no errand would carry it for ever.
  expect worker.body.load == :nothing or worker.mind.errand is not none
  edit ticks = seen.laden_for.get_or_insert(worker.id, 0)
  ticks = if worker.body.load == :nothing { 0 } else { ticks + 1 }
  expect ticks < 2 * day
}

fn expect_ants_well_behaved(before: Farm, after: Farm, edit seen: Sightings) {
  for worker in after.ants {
    earlier = before.ants.first_where(other => other.id == worker.id) else {
      expect worker.mind == mind.Mind() and worker.body.load == :nothing
      continue
    }

    expect_fair_step(earlier.body.place, worker.body.place, before.world, after.world, edit seen)
    expect_fair_lift(earlier, worker, after.world)
    expect_fair_choice(earlier, worker, before, edit seen)
    expect_load_delivered(worker, edit seen)
  }

  for earlier in before.ants {
    if after.ants.any(other => other.id == earlier.id) { continue }
    expect 16 * day <= after.world.now - earlier.born <= 21 * day
    seen.deaths += 1
  }
}

// Lets these days pass under a keeper who can't leave the lamp or the water alone. She brings this
// many pinches of seeds a day, on average.
pub fn watch_days(edit farm: Farm, days: Int, pinches: Int, edit whim: Rng) -> Sightings {
  var seen = Sightings {}
  grains = grains_of_each_color(farm)
  for tick in 0..days * day {
    match whim.below(120) {
      0..=2 => farm.move_lamp(Lamp { column: whim.below(grid.width), lowering: whim.below(11) })
      3..=6 => farm.drip(whim.below(grid.cell_count))
      7 if tick % 4 < pinches => _ = farm.scatter_seeds(whim.below(grid.width))
      else => {}
    }

    before = copy farm
    farm.tick()
    expect_sand_accounted_for(farm, grains)
    expect_brood_well_handled(before, farm, edit seen)
    expect_ants_well_behaved(before, farm, edit seen)
    if tick % day == 0 { expect json.decode<Farm>(json.encode(farm)) succeeds }
  }

  seen
}

test "the rules hold under a keeper who can't leave anything alone" {
  set_time_limit(120s)
  seed = each(1, 2, 3)
  var farm = kept_for(6, seed: seed), whim = random.new(seed)
  expect watch_days(edit farm, 5, 4, edit whim).moves > 20
}

test "they hold in a farm that's never fed, until its first workers have been replaced" {
  set_time_limit(120s)
  seed = each(1..=4)
  var farm = Farm(seed), whim = random.new(seed)
  seen = watch_days(edit farm, 24, 0, edit whim)
  expect seen.deaths == 5 and seen.hatchings == 10 and seen.famine_errands > 0
}

test "they hold from the founding to a full mound, through a famine, and after it" {
  set_time_limit(5m)
  var farm = Farm(5), whim = random.new(5)

  // Under this keeper, a mound fills in two or three months.
  plenty = watch_days(edit farm, 90, 2, edit whim)
  expect farm.world.ground.mound_size() >= 640 and farm.world.nest.marked.is_empty()
  expect plenty.deaths > 50 and plenty.moves > 500 and plenty.climbs > 0

  // A full granary lasts for about a month.
  famine = watch_days(edit farm, 45, 0, edit whim)
  expect census.situation(farm) == :out_of_food
  expect famine.deaths > 50 and famine.famine_errands > 100

  relief = watch_days(edit farm, 8, 4, edit whim)
  expect relief.duties_taken > 100 and relief.hatchings > 0
  expect census.sand_report(farm).carried == 0
}
