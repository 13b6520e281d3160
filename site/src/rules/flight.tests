import json
import ./ant { Ant }
import ./calendar { day }
import ./census
import ./climate { Climate, Lamp, climate_with }
import ./farm { Farm }
import ./fixtures {
  at, block, farm_with_a_winged_queen, grown_world, lower_room, staffed, winged_queen,
}
import ./keeping { run_for }
import ./nest { Chamber }

fn clover_in(farm: Farm) -> Cell { farm.ants[1].body.place }

fn run_until(edit farm: Farm, hour_of_day: Int) {
  while time_of_day(farm.world.now) != hour_of_day * hour { farm.tick() }
}

fn is_in_a_chamber(farm: Farm) -> Bool {
  farm.world.nest.chambers.any(chamber => chamber.holds(clover_in(farm)))
}

// She's in a chamber within the hour, and takes no step upward on the way.
fn expect_to_go_down(edit farm: Farm) {
  deadline = farm.world.now + hour
  while not is_in_a_chamber(farm) {
    earlier = clover_in(farm)
    farm.tick()
    expect farm.world.now < deadline and grid.row(clover_in(farm)) >= grid.row(earlier)
  }
}

fn run_until_on_the_mound(edit farm: Farm) {
  while grid.row(clover_in(farm)) > 11 {
    expect time_of_day(farm.world.now) < dusk
    farm.tick()
  }
}

test "she waits at a dry door all afternoon, and flies the next day after one drop" {
  var farm = farm_with_a_winged_queen(7)
  expect door_conditions(farm.world).moisture == 30
  run_until(edit farm, 12)
  while time_of_day(farm.world.now) < dusk {
    expect clover_in(farm) == door
    farm.tick()
  }

  expect clover_in(farm) == door
  expect_to_go_down(edit farm)
  run_until(edit farm, 11)
  raised = census.progress(farm).workers_raised
  farm.drip(each(at(41, 13), at(43, 13), at(41, 14), at(43, 14)))
  var fliers = List<Ant>()
  while time_of_day(farm.world.now) < dusk { fliers += farm.tick().fliers }
  expect fliers.map(flier => (flier.id, flier.body.place)) == [(101, at(48, 8))]
  expect farm.flown == 1 and farm.ants.all(ant => not ant.is_winged())
  expect census.progress(farm).workers_raised == raised
  run_for(edit farm, day)
  expect json.decode<Farm>(json.encode(farm)).flown == 1
}

// Gives her turns from 12:00 until 19:00, with the door kept as `weather` says for each time of
// day. Returns whether she took off.
fn flies_in(weather: fn(Int) -> Conditions) -> Bool {
  var farm = farm_with_a_winged_queen(7)
  run_until(edit farm, 12)
  var world = copy farm.world, clover = copy farm.ants[1]
  expect clover.body.place == door
  for _ in 0..7 * hour {
    world.climate = climate_with(weather(time_of_day(world.now)), door, world.now)
    clover.take_turn(edit world, [])
    if clover.takes_off(world) { return true }
    world.now += 1
  }

  expect grid.row(clover.body.place) > grid.surface_row
  false
}

test "she flies at 28.0°C and 50% damp, but not at 27.9°C or 49%" {
  (warmth, moisture, flies) = each((280, 50, true), (279, 100, false), (280, 49, false))
  expect flies_in(_ => Conditions { warmth, moisture }) == flies
}

test "she doesn't fly if the door is first damp at 18:00, or too late for her to climb the mound" {
  (damp_from, flies) = each((17 * hour, true), (dusk - 3, false), (dusk, false))
  weather =
    flies_in(time => Conditions { warmth: 280, moisture: if time >= damp_from { 50 } else { 49 } })
  expect weather == flies
}

test "she doesn't climb before noon, however good the weather is" {
  var farm = farm_with_a_winged_queen(7)
  farm.move_lamp(Lamp { column: 42, lowering: 4 })
  farm.drip(door)
  while time_of_day(farm.world.now) < noon - 1 {
    farm.tick()
    expect grid.is_underground(clover_in(farm))
  }

  run_until(edit farm, 13)
  expect farm.flown == 1
}

test "if the warmth goes while she climbs she goes back down, and later tries again" {
  var farm = farm_with_a_winged_queen(7)
  farm.drip(door)
  run_until_on_the_mound(edit farm)
  farm.move_lamp(Lamp { column: 0, lowering: 0 })
  expect_to_go_down(edit farm)
  run_until(edit farm, 15)
  expect clover_in(farm) == door and farm.flown == 0
  farm.move_lamp(Lamp { column: 42, lowering: 2 })
  run_until(edit farm, 16)
  expect farm.flown == 1
}

test "she takes the same steps up to the door, whether it's damp or dry" {
  var dry = farm_with_a_winged_queen(each(0, 7, 14))
  var damp = copy dry
  damp.drip(door)
  while clover_in(dry) != door {
    dry.tick()
    damp.tick()
    expect dry.ants[1] == damp.ants[1]
  }
}

test "a queen who gets hungry goes back down, and doesn't fly until she's fed" {
  // She'd take off at 12:00 and six ticks. She gets hungry indoors, at the door, or at each step.
  hungry_at = each([10 * hour, noon - 1] + List.filled_by(7, i => noon + i))
  start = farm_with_a_winged_queen(7)
  var world = start.world
  world.winged_queen(101).last_meal = 30 * day + hungry_at
  world.climate.drip(door)
  var farm = staffed(world, [start.ants[1]])
  run_until(edit farm, 15)
  for _ in 0..day {
    farm.tick()
    expect farm.flown == 0 and is_in_a_chamber(farm)
  }

  farm = staffed(farm.world, [farm.ants[1], Ant(99, clover_in(farm), farm.world.now)])
  farm.drip(door)
  run_until(edit farm, 18)
  expect farm.flown == 1 and farm.world.larder.stored() == 0
}

test "she's at the door by noon, even from the far end of a long nest" {
  var world = grown_world()
  world.now = 32 * day
  far = Chamber { middle: at(8, 50), reach: 3 }
  for cell in far.cells() + block(8, 50, 80, 50) + block(80, 45, 80, 50) + block(42, 45, 80, 45) {
    _ = world.ground.dig(cell)
  }

  world.nest.chambers = [far]
  clover = winged_queen(edit world, 101, far.middle)
  var farm = staffed(world, [clover])
  run_until(edit farm, 12)
  expect clover_in(farm) == door
}

test "eight queens who take off together are each counted once, and the painted one is remembered" {
  var world = farm_with_a_winged_queen(7).world
  queens = List.filled_by(8, i => winged_queen(edit world, 94 + i, lower_room))
  var farm = staffed(world, queens)
  expect farm.paint(97)
  farm.drip(door)
  var flights = List<Int>()
  while time_of_day(farm.world.now) < dusk { flights.push(farm.tick().fliers.size) }
  expect flights.filter(count => count > 0) == [8] and farm.flown == 8
  expect farm.painted is none and farm.past_lives.map(life => life.ant.id) == [97]
}
