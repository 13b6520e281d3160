// Where a tap puts the film, and what the film leaves alone.
import ./census
import ./farm { Farm }
import ./fixtures { at, block, ground_without, lower_room, two_room_world, upper_room, widen }
import ./keeping { keep, kept_for, look_after }

test "a tap covers a chamber, a tap on another moves the film, and a second takes it off" {
  var farm = Farm.of(two_room_world(), [])
  expect farm.world.nest.shaded is none
  expect farm.shade(at(36, 19)) and farm.world.nest.shaded == upper_room
  expect farm.shade(at(41, 45)) and farm.world.nest.shaded == lower_room
  expect farm.shade(at(35, 45)) and farm.world.nest.shaded is none
}

test "a tap moves the film from two cells away, but not from three, or from the air" {
  var farm = Farm.of(two_room_world(), [])
  expect farm.shade(upper_room)
  (tap, is_near) = each(
    (at(38, 47), true),
    (at(33, 47), true),
    (at(42, 45), true),
    (at(38, 48), false),
    (at(32, 45), false),
    (at(42, 33), false),
    (at(38, 5), false),
  )
  expect farm.shade(tap) == is_near
  expect farm.world.nest.shaded == if is_near { lower_room } else { upper_room }
}

test "no tap finds a chamber before the queen has dug one" {
  var farm = Farm(1)
  for tap in 0..grid.cell_count { expect not farm.shade(tap) }
}

test "a chamber can be covered once the Nest panel counts it, by a tap near the part that's dug" {
  var world = two_room_world()
  world.ground = ground_without(block(39, 20, 41, 20))
  var farm = Farm.of(world, [])
  expect census.chamber_count(farm) == 0 and not farm.shade(at(40, 20))

  _ = world.ground.dig(upper_room)
  farm = Farm.of(world, [])
  expect census.chamber_count(farm) == 1 and not farm.shade(at(35, 20)) and farm.shade(at(36, 20))
}

test "of two chambers within reach, a tap finds the nearer in a straight line" {
  // Their floors end at 22 and begin at 26, and the second is two rows lower.
  rooms = [Chamber { middle: at(20, 30), reach: 2 }, Chamber { middle: at(28, 32), reach: 2 }]
  home = Nest { chambers: each(rooms, [rooms[1], rooms[0]]), marked: [] }
  ground = ground_without(rooms.flat_map(room => room.cells()))
  expect home.chamber_near(ground, at(24, 30)) == rooms[0]
  expect home.chamber_near(ground, at(24, 32)) == rooms[1]
}

test "every tap on a grown nest finds what a look at all of its chambers would" {
  set_time_limit(120s)
  world = kept_for(20, care: look_after).world
  rooms = world.nest.dug_chambers(world.ground)
  hollows = rooms.flat_map(room => room.cells()).filter(cell => world.ground.is_open(cell))
  expect rooms.size >= 5
  for tap in 0..grid.cell_count {
    near = hollows.filter(cell => distance(cell, tap) <= 2)
    found = world.nest.chamber_near(world.ground, tap) else {
      expect near.is_empty()
      continue
    }

    least = near.map(cell => grid.squared_distance(cell, tap)).min()
    expect near.any(cell => found.holds(cell) and grid.squared_distance(cell, tap) == least)
  }
}

test "the film stays on a chamber that the diggers widen" {
  var world = two_room_world()
  world.nest.shaded = lower_room
  widen(edit world, lower_room)
  expect world.nest.shaded_chamber() == Chamber { middle: lower_room, reach: 4 }
  expect world.nest.chamber_near(world.ground, at(32, 45)) == world.nest.shaded_chamber()
  expect world.nest.is_shaded(at(34, 45)) and not world.nest.is_shaded(at(33, 45))
}

test "in a grown nest more brood gathers under the film, which changes no warmth or moisture" {
  set_time_limit(5m)
  var farms = List.filled(2, kept_for(25, care: look_after)), gathered = [0, 0]
  room = farms[0].world.nest.chamber_near(farms[0].world.ground, at(56, 31)) else panic("it's dug")
  expect farms[1].shade(room.middle)
  for _ in 0..10 {
    for i in 0..2 {
      keep(edit farms[i], 1, look_after)
      gathered[i] += farms[i].world.brood.count(young => room.holds(young.bed))
    }

    expect farms[1].world.climate == farms[0].world.climate
  }

  expect gathered[1] > 2 * gathered[0]
}

data Colony { workers: Int, grains_dug: Int, crumbs_stored: Int, winged_queens: Int }

// The figures were recorded from a release that had no film, and not worked out from the rules.
// Almost any change to what an ant does will change them.
test "a well-kept farm that's never shaded has the recorded colony after 40 days" {
  set_time_limit(5m)
  (seed, recorded) = each(
    (1, Colony { workers: 59, grains_dug: 557, crumbs_stored: 637, winged_queens: 8 }),
    (2, Colony { workers: 66, grains_dug: 503, crumbs_stored: 656, winged_queens: 5 }),
  )
  farm = kept_for(40, seed: seed, care: look_after)
  expect recorded == Colony {
    workers: farm.worker_count(),
    grains_dug: census.sand_report(farm).dug,
    crumbs_stored: farm.world.larder.stored(),
    winged_queens: farm.world.winged.size,
  }
}
