import ./farm { Farm }
import ./fixtures { at, lower_room, two_room_world, upper_room, winged_queen }
import ./keeping { give_a_pinch, tick_with }

// A colony that has laid a hundred eggs, and is due to lay another.
fn world_with(crumbs: Int) -> World {
  var world = two_room_world()
  world.now = 30 * day
  world.queen.eggs_laid = 100
  for _ in 0..crumbs { world.larder.store_crumb(at(36, 20)) }
  world
}

fn lays_a_royal(edit world: World, workers: Int = 40) -> Bool {
  (world.queen.meals, world.queen.next_egg_due) = (2, world.now)
  count = world.brood.size
  lay(edit world, lower_room, workers)
  world.brood[count].is_royal()
}

test "a royal egg takes 40 workers and 200 crumbs" {
  (workers, crumbs, is_royal) = each((40, 200, true), (39, 200, false), (40, 199, false))
  var world = world_with(crumbs)
  expect lays_a_royal(edit world, workers: workers) == is_royal
  expect world.larder.stored() == crumbs and world.queen.meals == 1
}

test "royal eggs are 48 hours apart, however many others come between" {
  var world = world_with(200)
  first = world.now
  expect lays_a_royal(edit world)
  for (ticks, is_royal) in [(47 * hour, false), (48 * hour - 1, false), (48 * hour, true)] {
    world.now = first + ticks
    expect lays_a_royal(edit world) == is_royal
  }

  world.now += hour
  expect not lays_a_royal(edit world)
}

test "no egg is royal while royal brood and winged queens number eight" {
  var world = world_with(200)
  (in_the_brood, winged) = each((3, 5), (2, 5), (3, 4), (8, 0), (7, 0), (0, 8), (0, 7))
  world.brood = List.filled_by(in_the_brood, i => Young(i + 1, upper_room, is_royal: true))
  for id in 50..50 + winged { _ = winged_queen(edit world, id, upper_room) }
  expect lays_a_royal(edit world) == (in_the_brood + winged == 7)
}

// `places` adds up the numbers of the cells that the ants are in, so it shows if one has strayed.
data Colony { now: Int, eggs_laid: Int, grains_dug: Int, crumbs_stored: Int, places: Int }

// The figures were recorded from a release that had no royal eggs, and not worked out from the
// rules. Almost any change to what an ant does will change them.
test "a fed farm has no royal egg until it has 40 workers and 200 crumbs, and is then as recorded" {
  set_time_limit(120s)
  (seed, recorded) = each(
    (1, Colony { now: 10_379, eggs_laid: 73, grains_dug: 321, crumbs_stored: 212, places: 94_174 }),
    (3, Colony { now: 8775, eggs_laid: 66, grains_dug: 301, crumbs_stored: 333, places: 91_030 }),
  )
  var farm = Farm(seed)
  while farm.worker_count() < 40 or farm.world.larder.stored() < 200 {
    expect farm.world.queen.last_royal_egg is none
    tick_with(edit farm, give_a_pinch)
  }

  expect recorded == Colony {
    now: farm.world.now,
    eggs_laid: farm.world.queen.eggs_laid,
    grains_dug: farm.world.ground.hollow_size(),
    crumbs_stored: farm.world.larder.stored(),
    places: farm.ants.sum(ant => Int(ant.body.place)),
  }
}
