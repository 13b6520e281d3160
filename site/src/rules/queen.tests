import ./farm { Farm }
import ./fixtures { at, lower_room, two_room_world, upper_room, winged_queen }
import ./keeping { give_a_pinch, tick_with }

// A colony that has laid a hundred eggs, and is due to lay another.
fn world_with(crumbs: Int) -> World {
  var world = two_room_world()
  world.now = 30 * day
  world.queen.eggs_laid = 100
  for _ in 0..crumbs { world.larder.store_crumb(at(36, 20)) }
  world
}

fn lays_a_royal(edit world: World, workers: Int = 40) -> Bool {
  (world.queen.meals, world.queen.next_egg_due) = (2, world.now)
  count = world.brood.size
  lay(edit world, lower_room, workers)
  world.brood[count].is_royal()
}

test "a royal egg takes 40 workers and 200 crumbs" {
  (workers, crumbs, is_royal) = each((40, 200, true), (39, 200, false), (40, 199, false))
  var world = world_with(crumbs)
  expect lays_a_royal(edit world, workers: workers) == is_royal
  expect world.larder.stored() == crumbs and world.queen.meals == 1
}

test "royal eggs are 48 hours apart, however many others come between" {
  var world = world_with(200)
  first = world.now
  expect lays_a_royal(edit world)
  for (ticks, is_royal) in [(47 * hour, false), (48 * hour - 1, false), (48 * hour, true)] {
    world.now = first + ticks
    expect lays_a_royal(edit world) == is_royal
  }

  world.now += hour
  expect not lays_a_royal(edit world)
}

test "no egg is royal while royal brood and winged queens number eight" {
  var world = world_with(200)
  (in_the_brood, winged) = each((3, 5), (2, 5), (3, 4), (8, 0), (7, 0), (0, 8), (0, 7))
  world.brood = List.filled_by(in_the_brood, i => Young(i + 1, upper_room, is_royal: true))
  for id in 50..50 + winged { _ = winged_queen(edit world, id, upper_room) }
  expect lays_a_royal(edit world) == (in_the_brood + winged == 7)
}

// These figures are from the release before royal eggs.
test "until it can lay a royal egg, a colony digs, feeds and grows as it always has" {
  set_time_limit(120s)
  (seed, figures) =
    each<(Int, List<Int>)>((1, [10_379, 73, 321, 212, 94_174]), (3, [8775, 66, 301, 333, 91_030]))
  var farm = Farm(seed)
  while farm.worker_count() < 40 or farm.world.larder.stored() < 200 {
    expect farm.world.queen.last_royal_egg is none
    tick_with(edit farm, give_a_pinch)
  }

  world = farm.world
  places = farm.ants.sum(ant => Int(ant.body.place))
  expect figures
    == [world.now, world.queen.eggs_laid, world.ground.hollow_size(), world.larder.stored(), places]
}
