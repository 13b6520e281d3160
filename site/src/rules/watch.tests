// These watch a whole colony, tick by tick, for anything that breaks the rules of the brief. They
// compare the farm before and after each tick, and use none of the claims' spec functions.
import json
import random { Rng }
import ./adviser
import ./ant { Ant }
import ./brood { Young }
import ./calendar { day, hour }
import ./census
import ./climate { Lamp }
import ./farm { Farm }
import ./fixtures { at }
import ./grid { Cell, distance }
import ./keeping { kept_for, look_after }
import ./mind { Encounter }
import ./sand { Hue }
import ./world { World }

// How often each thing has happened, so that a test can't pass just by never seeing it.
pub data Sightings {
  moves: Int = 0,
  hatchings: Int = 0,
  deaths: Int = 0,
  climbs: Int = 0,
  famine_errands: Int = 0,
  duties_taken: Int = 0,
  royal_eggs: Int = 0,
  winged: Int = 0,
  wingless: Int = 0,
  flights: Int = 0,
  // For each ant, how many ticks she has had something in her jaws.
  laden_for: Map<Int, Int> = Map(),
}

fn grains_of_each_color(farm: Farm) -> List<Int> {
  var counts = List.filled(Hue.all.size, 0)
  for grain in farm.world.ground.grains {
    if grain is some(hue) { counts[Int(hue)] += 1 }
  }

  for ant in farm.ants {
    if ant.body.load is :grain(hue) { counts[Int(hue)] += 1 }
  }

  counts
}

fn expect_sand_accounted_for(farm: Farm, at_first: [Int]) {
  sand = census.sand_report(farm)
  expect sand.dug == sand.on_mound + sand.carried
  expect grains_of_each_color(farm) == at_first
}

fn expect_better(young: Young, new_bed: Cell, old_bed: Cell, world: World) {
  expect brood.discomfort(young.stage, world.climate.at(new_bed, world.now))
    < brood.discomfort(young.stage, world.climate.at(old_bed, world.now))
  expect world.nest.floors(world.ground).has(new_bed)
}

fn expect_brood_well_handled(before: Farm, after: Farm, edit seen: Sightings) {
  world = after.world
  for young in world.brood {
    expect after.ants.count(nurse => nurse.body.load == :young(young.id)) == Int(young.is_held)
    old_bed = before.world.brood.first_where(other => other.id == young.id)?.bed else continue
    if young.bed == old_bed { continue }
    expect_better(young, young.bed, old_bed, world)
    expect before.ants.any(ant => ant.body.load == :young(young.id) and ant.body.place == young.bed)
    seen.moves += 1
  }

  for young in before.world.brood {
    if world.brood.any(other => other.id == young.id) { continue }
    expect young.stage == :cocoon and after.ants.any(ant => ant.id == young.id)
    seen.hatchings += 1
  }
}

fn expect_fair_step(from: Cell, to: Cell, before: World, after: World, edit seen: Sightings) {
  if to == from { return }
  expect before.ground.is_open(to) or after.ground.is_open(to)
  if distance(from, to) == 1 and before.ground.is_open(from) { return }

  // A grain has been tipped on her, in this tick or an earlier one.
  expect not after.ground.is_open(from) and grid.column(to) == grid.column(from)
  expect grid.row(to) < grid.row(from) < grid.surface_row
  seen.climbs += 1
}

fn expect_fair_lift(earlier: Ant, nurse: Ant, world: World) {
  :young(id) = nurse.body.load else return
  if earlier.body.load == :young(id) { return }
  young = world.brood.first_where(other => other.id == id) else panic("she holds no real brood")
  var here = nurse.body.place
  expect here == young.bed
  for step in nurse.body.route {
    expect distance(here, step) == 1 and world.ground.is_open(step)
    here = step
  }

  expect_better(young, here, young.bed, world)
}

// Whether there's anything at the place of a need that could have it.
fn is_real(met: Encounter, farm: Farm) -> Bool {
  world = farm.world
  has_brood = world.brood.any(young => young.bed == met.place and not young.is_held)
  has_mouth = has_brood or farm.queen().body.place == met.place
  has_winged_queen = farm.ants.any(other => other.is_winged() and other.body.place == met.place)
  match met.need {
    :hungry_mouth => has_mouth or has_winged_queen
    :famine => has_mouth and world.larder.stored() == 0
    :fretful_brood => has_brood
    :crowding => farm.ants.any(other => other.body.place == met.place)
    :open_face => world.nest.marked.has(met.place)
    :loose_seed => world.larder.seeds.any(seed => seed.column == grid.column(met.place))
  }
}

fn expect_own_encounter(met: Encounter, earlier: Ant, before: Farm) {
  if earlier.mind.knows(met) { return }
  expect distance(earlier.body.place, met.place) <= 3 and is_real(met, before)
}

fn expect_fair_choice(earlier: Ant, ant: Ant, before: Farm, edit seen: Sightings) {
  for memory in ant.mind.memories { expect_own_encounter(memory.encounter, earlier, before) }
  for duty in ant.mind.duties { expect_own_encounter(duty.encounter, earlier, before) }
  errand = ant.mind.errand else return
  expect_own_encounter(errand, earlier, before)
  if earlier.mind.errand is not none or ant.is_queen() { return }
  if errand.need == :famine { seen.famine_errands += 1 }
  if earlier.mind.duties.any(duty => duty.hours_off <= 0) {
    expect errand.is_unmet
    seen.duties_taken += 1
  }
}

fn expect_load_delivered(ant: Ant, edit seen: Sightings) {
  // An ant who had a load but no errand would carry it for ever.
  expect ant.body.load == :nothing or ant.mind.errand is not none
  edit ticks = seen.laden_for.get_or_insert(ant.id, 0)
  ticks = if ant.body.load == :nothing { 0 } else { ticks + 1 }
  expect ticks < 2 * day
}

fn expect_fair_flight(flier: Ant, before: Farm, after: Farm) {
  now = after.world.now
  door = after.world.climate.at(at(42, 14), now)
  expect 12 * hour <= now % day < 18 * hour and door.warmth >= 280 and door.moisture >= 50
  expect grid.row(flier.body.place) < 14

  // She may have been fed in this very tick.
  was_served = after.ants.any(nurse => {
    earlier = before.ants.first_where(other => other.id == nurse.id) else return false
    nurse.diary.count(:served_a_meal) > earlier.diary.count(:served_a_meal)
  })

  expect now - before.world.winged_queen(flier.id).last_meal < 48 * hour or was_served
}

fn expect_fair_egg(before: Farm, after: Farm, edit seen: Sightings) {
  world = after.world
  egg = world.brood.first_where(young => young.id > before.world.queen.eggs_laid) else return
  winged = before.ants.count(ant => ant.wings is not none)
  royals = before.world.brood.count(young => young.upbringing is not none)
  last = before.world.queen.last_royal_egg
  is_due = before.ants.size - 1 - winged >= 40
    and world.larder.stored() >= 200
    and (last.map(laid => world.now - laid >= 48 * hour) else true)
    and royals + winged - (after.flown - before.flown) < 8
  expect egg.upbringing.map(fresh => (fresh.ticks, fresh.content))
    == if is_due { (0, 0) } else { none }
  expect world.queen.last_royal_egg == if is_due { world.now } else { last }
  seen.royal_eggs += Int(is_due)
}

fn expect_royals_fairly_judged(before: Farm, after: Farm, edit seen: Sightings) {
  for young in before.world.brood {
    emerged = after.ants.first_where(ant => ant.id == young.id)
    later = after.world.brood.first_where(other => other.id == young.id)
    so_far = young.upbringing else {
      expect later?.upbringing is none and emerged?.wings is none
      continue
    }

    mood = brood.complaint(young.stage, before.world.climate.at(young.bed, after.world.now))
    content = so_far.content + Int(mood is none and not young.is_starving())
    ticks = so_far.ticks + 1
    ant = emerged else {
      expect later?.upbringing.map(counted => (counted.ticks, counted.content)) == (ticks, content)
      continue
    }

    expect ant.is_winged() == (4 * content >= 3 * ticks)
    if ant.is_winged() { seen.winged += 1 } else { seen.wingless += 1 }
  }
}

fn expect_ants_well_behaved(before: Farm, after: Farm, edit seen: Sightings) {
  for ant in after.ants {
    earlier = before.ants.first_where(other => other.id == ant.id) else {
      expect ant.mind == mind.Mind() and ant.body.load == :nothing
      continue
    }

    expect_fair_step(earlier.body.place, ant.body.place, before.world, after.world, edit seen)
    expect_fair_lift(earlier, ant, after.world)
    expect_fair_choice(earlier, ant, before, edit seen)
    expect_load_delivered(ant, edit seen)
  }

  for earlier in before.ants {
    if after.ants.any(other => other.id == earlier.id) { continue }
    if earlier.is_winged() {
      expect_fair_flight(earlier, before, after)
      seen.flights += 1
      continue
    }

    expect 16 * day <= after.world.now - earlier.born <= 21 * day
    seen.deaths += 1
  }
}

fn watch_tick(edit farm: Farm, grains: [Int], edit seen: Sightings) {
  (before, flights) = (copy farm, seen.flights)
  farm.tick()
  expect_sand_accounted_for(farm, grains)
  expect_brood_well_handled(before, farm, edit seen)
  expect_ants_well_behaved(before, farm, edit seen)
  expect_fair_egg(before, farm, edit seen)
  expect_royals_fairly_judged(before, farm, edit seen)
  expect farm.flown - before.flown == seen.flights - flights
  expect farm.world.nest.shaded == before.world.nest.shaded
}

// Lets these days pass under a keeper who can't leave the lamp or the water alone. She brings this
// many pinches of seeds a day, on average.
pub fn watch_days(edit farm: Farm, days: Int, pinches: Int, edit whim: Rng) -> Sightings {
  var seen = Sightings {}
  grains = grains_of_each_color(farm)
  for tick in 0..days * day {
    match whim.below(120) {
      0..=2 => farm.move_lamp(Lamp { column: whim.below(grid.width), lowering: whim.below(11) })
      3..=6 => farm.drip(whim.below(grid.cell_count))
      7 if tick % 4 < pinches => _ = farm.scatter_seeds(whim.below(grid.width))
      else => {}
    }

    watch_tick(edit farm, grains, edit seen)
    if tick % day == 0 { expect json.decode<Farm>(json.encode(farm)) succeeds }
  }

  seen
}

test "the rules hold under a keeper who can't leave anything alone" {
  set_time_limit(120s)
  seed = each(1, 2, 3)
  var farm = kept_for(6, seed: seed), whim = random.new(seed)
  expect watch_days(edit farm, 5, 4, edit whim).moves > 20
}

test "they hold in a farm that's never fed, until its first workers have been replaced" {
  set_time_limit(120s)
  seed = each(1..=4)
  var farm = Farm(seed), whim = random.new(seed)
  seen = watch_days(edit farm, 24, 0, edit whim)
  expect seen.deaths == 5 and seen.hatchings == 10 and seen.famine_errands > 0
}

test "they hold from the founding to a full mound, through a famine, and after it" {
  set_time_limit(5m)
  var farm = Farm(5), whim = random.new(5)

  // Under this keeper, a mound fills in two or three months.
  plenty = watch_days(edit farm, 90, 2, edit whim)
  expect farm.world.ground.mound_size() >= 640 and farm.world.nest.marked.is_empty()
  expect plenty.deaths > 50 and plenty.moves > 500 and plenty.climbs > 0

  // A full granary lasts for about a month.
  famine = watch_days(edit farm, 45, 0, edit whim)
  expect adviser.situation(farm) == :out_of_food
  expect famine.deaths > 50 and famine.famine_errands > 100

  relief = watch_days(edit farm, 8, 4, edit whim)
  expect relief.duties_taken > 100 and relief.hatchings > 0
  expect census.sand_report(farm).carried == 0
}

test "they hold while a well-kept colony raises winged queens and sends them off" {
  set_time_limit(5m)
  var farm = kept_for(30, seed: 2, care: look_after), whim = random.new(2), seen = Sightings {}
  grains = grains_of_each_color(farm)
  waiting = farm.world.winged.size
  for today in 30..60 {
    look_after(edit farm)
    if today > 45 and today % 4 == 0 { farm.drip(at(43, 13)) }
    for _ in 0..day {
      // The lamp is sometimes taken away for a moment, which may catch a queen on the mound.
      farm.move_lamp(Lamp { column: if whim.chance(0.02) { 0 } else { 42 }, lowering: 4 })
      watch_tick(edit farm, grains, edit seen)
    }

    farm = json.decode<Farm>(json.encode(farm))
  }

  expect seen.royal_eggs > 8 and seen.wingless > 0 and seen.flights > 3
  expect waiting + seen.winged == farm.ants.count(ant => ant.is_winged()) + farm.flown
}

test "they hold while the film is moved about, and no bed is overfilled" {
  set_time_limit(120s)
  var farm = kept_for(20, seed: 3, care: look_after)
  var whim = random.new(3)
  var seen = Sightings {}
  var most_shaded = 0
  grains = grains_of_each_color(farm)
  for _ in 0..10 {
    look_after(edit farm)
    for _ in 0..day {
      if whim.chance(0.01) and whim.choice(farm.world.nest.chambers) is some(room) {
        _ = farm.shade(room.middle)
      }

      watch_tick(edit farm, grains, edit seen)
      world = farm.world
      expect world.brood.all(young => world.brood_in(young.bed) <= 2)
      most_shaded = max(most_shaded, world.brood.count(young => world.nest.is_shaded(young.bed)))
    }

    farm = json.decode<Farm>(json.encode(farm))
  }

  expect seen.moves > 100 and most_shaded > 5
}
