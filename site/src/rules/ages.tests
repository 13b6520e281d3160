// No need waits for workers of another age. These colonies have workers of just one age, and more
// of their favorite job than they can finish.
import random
import ./ant { Ant }
import ./brood { Young }
import ./calendar { day }
import ./climate { Lamp, lowest_lamp }
import ./farm { Farm }
import ./fixtures { at, block, larva_at, lower_floor, two_room_world, upper_floor }
import ./keeping { run_for }
import ./work { Deed }
import ./world { World }
import ./grid

// Each stays in her age for the five days after this one.
table Age | days: Int {
  young   | 0
  grown   | 5
  elderly | 11
}

type Workers = Int where 6 <= it <= 12

fn colony(take world: World, age: Age, workers: Int, seed: Int) -> Farm {
  world.now = 20 * day
  world.rng = random.new(seed)

  // The queen lays no eggs, so that no younger workers can come to the rescue.
  world.queen.eggs_laid = 99
  world.queen.next_egg_due = 99 * day
  born = world.now - age.days * day
  Farm.of(world, List.filled_by(workers, i => Ant(50 + i, at(42, 14 + i), born)))
}

fn times_done(farm: Farm, deed: Deed) -> Int { farm.ants.sum(worker => worker.diary.count(deed)) }

// A larva can't grow at all before its first meal. Its ripeness starts again when it spins a
// cocoon.
fn has_eaten(larva: Young) -> Bool { larva.stage == :cocoon or larva.ripeness() > 0.0 }

test "workers of any one age see to every need" (seed: u16, workers: Workers, is_stocked: Bool) {
  set_time_limit(120s)
  var world = two_room_world()
  world.climate.lamp = Lamp { column: 38, lowering: lowest_lamp }
  world.brood = [larva_at(1, at(35, upper_floor)), larva_at(2, at(35, lower_floor))]
  for x in 36..=39 { world.brood.push(Young(x, at(x, lower_floor))) }
  world.queen.scent = at(35, lower_floor)
  world.queen.meals = 0
  world.nest.mark(block(43, 30, 70, 34))
  for _ in 0..60 { expect world.larder.add_seed(48) }
  if is_stocked {
    for _ in 0..40 { world.larder.store_crumb(at(41, upper_floor)) }
  }

  var farm = colony(world, each(Age.all), workers, seed)
  run_for(edit farm, 3 * day)
  (overheated, far_down) = (farm.world.brood[0], farm.world.brood[1])
  expect has_eaten(overheated) and has_eaten(far_down) and farm.world.queen.meals > 0
  expect grid.row(overheated.bed) == lower_floor
  expect times_done(farm, :gathered_a_crumb) > 0 and times_done(farm, :dug_a_grain) > 0
}

test "workers of any one age make room in a crowded nest" (seed: u16, workers: Workers) {
  set_time_limit(120s)
  var world = two_room_world()

  // Both rooms are so full that one ant makes a crowd, and neither can take the other's brood.
  for floor in [upper_floor, lower_floor] {
    for i in 0..14 {
      world.brood.push(Young(world.brood.size + 1, at(35 + i / 2, floor)))
    }

    for x in [40, 41] { world.larder.store_crumb(at(x, floor)) }
  }

  for _ in 0..60 { expect world.larder.add_seed(48) }
  var farm = colony(world, each(Age.all), workers, seed)
  deadline = farm.world.now + 3 * day
  while farm.world.now < deadline and times_done(farm, :dug_a_grain) == 0 { farm.tick() }
  expect times_done(farm, :dug_a_grain) > 0
}
