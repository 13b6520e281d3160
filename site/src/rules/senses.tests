import ./fixtures { at, two_room_world }

fn needs_met(here: Cell, world: World, ants: [Cell]) -> List<Need> {
  var mind = Mind()
  notice(edit mind, here, world, all_needs(world, ants))
  mind.memories.map(memory => memory.encounter.need)
}

test "a chamber is crowded to those who are in it, and not to those in another" {
  world = two_room_world()
  (few, many) = (List.filled(3, at(38, 20)), List.filled(12, at(38, 20)))
  expect needs_met(at(38, 20), world, few) == []
  expect needs_met(at(38, 20), world, many) == [Need.crowding]
  expect needs_met(at(38, 45), world, many) == []
}
