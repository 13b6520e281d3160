// These watch a whole colony, tick by tick, for anything that breaks the rules of the brief.
import json
import random
import ./brood
import ./census
import ./climate { Lamp }
import ./farm { Farm }
import ./fixtures { at, kept_for, larva_at, run_for, two_room_world, worker_on }

fn expect_sand_accounted_for(farm: Farm) {
  sand = census.sand_report(farm)
  expect sand.dug == sand.on_mound + sand.carried
}

// Returns how much brood was laid in a new bed.
fn expect_brood_well_handled(before: Farm, after: Farm) -> Int {
  world = after.world
  var moves = 0
  for young in world.brood {
    expect after.ants.count(nurse => nurse.body.load == :young(young.id)) == Int(young.is_held)
    old_bed = before.world.brood.first_where(other => other.id == young.id)?.bed else continue
    if young.bed == old_bed { continue }
    expect brood.discomfort(young.stage, world.climate.at(young.bed, world.now))
      < brood.discomfort(young.stage, world.climate.at(old_bed, world.now))
    expect world.nest.floors(world.ground).has(young.bed)
    moves += 1
  }

  moves
}

fn expect_jobs_from_own_encounters(before: Farm, after: Farm) {
  for worker in after.ants {
    errand = worker.mind.errand else continue
    earlier = before.ants.first_where(other => other.id == worker.id) else panic("she hatched idle")
    expect earlier.mind.knows(errand) or grid.distance(earlier.body.place, errand.place) <= 3
  }
}

test "the rules hold under a keeper who can't leave anything alone" {
  set_time_limit(120s)
  seed = each(1, 2, 3)
  var farm = kept_for(6, seed: seed), whim = random.new(seed), moves = 0
  for _ in 0..5 * calendar.day {
    match whim.below(120) {
      0..=2 => farm.move_lamp(Lamp { column: whim.below(grid.width), lowering: whim.below(11) })
      3..=6 => farm.drip(whim.below(grid.cell_count))
      7 => _ = farm.scatter_seeds(whim.below(grid.width))
      else => {}
    }

    before = copy farm
    farm.tick()
    expect_sand_accounted_for(farm)
    expect_jobs_from_own_encounters(before, farm)
    moves += expect_brood_well_handled(before, farm)

    // An ant who had a load but no errand would carry it for ever.
    expect farm.ants.all(worker => worker.body.load == :nothing or worker.mind.errand is not none)
  }

  expect moves > 20
}

fn mean_brood_row(farm: Farm) -> Int {
  farm.world.brood.sum(young => Int(grid.row(young.bed))) / farm.world.brood.size
}

test "within two days the brood goes down when the lamp is lowered, and up when it's raised" {
  set_time_limit(120s)
  var farm = kept_for(16, seed: each(1, 2))
  for _ in 0..2 {
    farm.move_lamp(Lamp { column: 42, lowering: 10 })
    run_for(edit farm, 2 * calendar.day)
    sheltering = mean_brood_row(farm)
    farm.move_lamp(Lamp { column: 42, lowering: 0 })
    run_for(edit farm, 2 * calendar.day)
    expect mean_brood_row(farm) <= sheltering - 8
  }
}

test "a farm that's saved and read back goes on just as it would have" {
  var farm = kept_for(5)
  var restored = json.decode<Farm>(json.encode(farm))
  run_for(edit farm, calendar.day)
  run_for(edit restored, calendar.day)
  expect json.encode(restored) == json.encode(farm)
}

test "a farm that was saved before needs could be unmet still opens" {
  var world = two_room_world()
  world.brood = [larva_at(2, at(38, 45))]
  today = json.encode(Farm.of(world, [worker_on(1, :famine)]))
  var earlier = copy today
  for field in [
    `"hungry_for":0`, `"fretful_for":0`, `"ungathered_for":0`, `"undug_for":0`, `"is_unmet":false`,
    `"duties":[]`, `"round":[]`,
  ] {
    expect earlier.contains(",{field}")
    earlier = earlier.replace(",{field}", "")
  }

  expect json.encode(json.decode<Farm>(earlier)) == today
}
