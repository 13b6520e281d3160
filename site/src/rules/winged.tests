import ./ant { Ant }
import ./calendar { day, hour }
import ./census
import ./farm { Farm }
import ./fixtures {
  at, farm_with_a_ripe_royal, grown_world, larva_at, lower_room, staffed, winged_queen,
}
import ./keeping { run_for }
import ./mind { Encounter }
import ./senses

test "a royal has wings if she was content for 105 hours of 140, and is a worker if any less" {
  (content, winged) = each((105 * hour, 1), (105 * hour - 1, 0), (104 * hour, 0))
  var farm = farm_with_a_ripe_royal(content)
  raised = census.progress(farm).workers_raised
  expect farm.tick().royals.map(royal => royal.id) == [101] and farm.world.brood.is_empty()
  expect farm.ants.count(ant => ant.is_winged()) == winged and farm.worker_count() == 2 - winged
  expect census.workers_doing(farm, none) == 2 - winged
  expect census.progress(farm).workers_raised == raised + 1 - winged
  expect farm.youngest_worker()?.id == if winged == 1 { 99 } else { 101 }
}

test "a winged queen takes no job, makes no round and outlives any worker" {
  set_time_limit(120s)
  var world = grown_world()
  world.brood = [larva_at(7, lower_room)]
  world.nest.mark([at(43, 30)])
  world.larder.store_crumb(at(36, 20))
  expect world.larder.add_seed(44)
  clover = winged_queen(edit world, 101, lower_room)
  var farm = staffed(world, [clover])
  for _ in 0..25 * day {
    farm.tick()
    expect farm.ants[1].mind == clover.mind and farm.ants[1].round.is_empty()
  }

  expect farm.world.larder.stored() == 1 and farm.world.nest.marked.size == 1
}

test "rounds go to the workers in turn, and none is wasted on a winged queen" {
  var world = grown_world()
  world.now = 30 * day + each(0, 6, 12) * hour - 1
  clover = winged_queen(edit world, 101, lower_room)
  var farm = staffed(world, [clover, Ant(99, lower_room, world.now)])
  farm.tick()
  expect not farm.ants[2].round.is_empty()
}

test "winged queens crowd a chamber like any ants" {
  var world = grown_world()
  queens = List.filled_by(each(1, 7), i => winged_queen(edit world, 90 + i, lower_room))
  var farm = staffed(world, queens + [Ant(99, lower_room, world.now)])
  farm.tick()
  expect (farm.ants.last()?.mind.urgency(:crowding) is not none) == (queens.size == 7)
}

// Returns how the colony would find her hunger, if she has any.
fn hunger_in(farm: Farm) -> List<Encounter> {
  senses.all_needs(farm.world, []).filter(met => met.need == :hungry_mouth or met.need == :famine)
}

test "she's hungry two days after emerging, and waits in a chamber, unmet after eight hours" {
  var world = grown_world()
  clover = winged_queen(edit world, 101, lower_room)
  var farm = staffed(world, [clover])
  run_for(edit farm, 48 * hour - 1)
  expect hunger_in(farm).is_empty()
  farm.tick()
  expect calendar.date(farm.world.now) == "Day 32, 10:00"
  expect hunger_in(farm) == [Encounter { need: :hungry_mouth, place: farm.ants[1].body.place }]
  run_for(edit farm, 8 * hour - 1)
  place = farm.ants[1].body.place
  expect farm.world.nest.floors(farm.world.ground).has(place)
  expect hunger_in(farm) == [Encounter { need: :hungry_mouth, place }]

  // The granary is bare, but she never starves, so there's no famine.
  for _ in 0..5 * day {
    farm.tick()
    expect hunger_in(farm) == [Encounter { need: :hungry_mouth, place, is_unmet: true }]
  }
}

test "an idle worker of 15 days takes up her unmet hunger, and one crumb lasts her two days" {
  var world = grown_world()
  clover = winged_queen(edit world, 101, lower_room)
  world.now += 56 * hour - 1
  for _ in 0..3 { world.larder.store_crumb(at(36, 20)) }
  var farm = staffed(world, [clover, Ant(99, at(40, 45), world.now - 15 * day)])
  run_for(edit farm, 4)
  expect farm.ants[2].mind.errand?.is_unmet == true and farm.ants[2].mind.job() == :nursing
  for _ in 0..6 * hour {
    if not hunger_in(farm).is_empty() { farm.tick() }
  }

  expect hunger_in(farm).is_empty() and farm.world.larder.stored() == 2
  expect farm.ants[2].diary.count(:served_a_meal) == 1 and farm.world.queen.meals == 2
  run_for(edit farm, 48 * hour - 1)
  expect hunger_in(farm).is_empty() and farm.world.larder.stored() == 2
  farm.tick()
  expect hunger_in(farm).size == 1
}
