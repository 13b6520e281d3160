import ./fixtures { at, larva_at, lower_room, two_room_world, upper_room, winged_queen }

// Returns every cell that she passes through.
fn walk_round(take stops: List<Cell>, world: World) -> List<Cell> {
  var walker = Body(at(42, 14)), passed = List<Cell>()
  while not stops.is_empty() {
    expect passed.size < 200
    if not walker.carry_on(world.ground) { patrol(edit walker, edit stops, world) }
    passed.push(walker.place)
  }

  passed
}

test "a round passes the brood and the diggings, and finds a queen who has moved" {
  var world = two_room_world()
  world.brood = [larva_at(1, at(35, 45))]
  world.nest.mark([at(43, 30)])
  stops = stops_of_a_round(world)
  expect stops.has(at(42, 30))
  world.queen.scent = at(35, 20)
  passed = walk_round(stops, world)
  expect passed.has(at(35, 45)) and passed.last() == at(35, 20)
}

test "a round ends even if some of it can't be reached" {
  var world = two_room_world()
  world.brood = [larva_at(1, at(35, 45)), larva_at(2, at(35, 20))]
  world.queen.scent = lower_room
  if world.ground.is_open(at(42, 30)) { world.ground.put(at(42, 30), :plum) }
  expect walk_round(stops_of_a_round(world), world).last() == at(35, 20)
}

test "a round passes a winged queen in a back chamber, but doesn't go outside for one" {
  var world = two_room_world()
  world.queen.scent = upper_room
  _ = winged_queen(edit world, 1, at(35, 45))
  _ = winged_queen(edit world, 2, at(60, 13))
  passed = walk_round(stops_of_a_round(world), world)
  expect passed.has(at(35, 45)) and passed.all(grid.is_underground)
}
