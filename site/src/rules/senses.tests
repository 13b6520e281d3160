import ./fixtures { at, larva_at, lower_room, two_room_world, upper_room }

fn needs_met(here: Cell, world: World, ants: [Cell]) -> List<Need> {
  var mind = Mind()
  notice(edit mind, here, world, all_needs(world, ants))
  mind.memories.map(memory => memory.encounter.need)
}

test "a chamber is crowded to those who are in it, and not to those in another" {
  world = two_room_world()
  (few, many) = (List.filled(3, upper_room), List.filled(12, upper_room))
  expect needs_met(upper_room, world, few) == []
  expect needs_met(upper_room, world, many) == [Need.crowding]
  expect needs_met(lower_room, world, many) == []
}

test "a larva's needs are met beside it, and a seed only out on the sand" {
  var world = two_room_world()
  world.brood = [larva_at(1, lower_room)]
  expect world.larder.add_seed(10)
  expect needs_met(at(40, 45), world, []) == [Need.hungry_mouth, Need.fretful_brood, Need.famine]
  expect needs_met(at(13, 13), world, []) == [Need.loose_seed]
  expect needs_met(at(14, 13), world, []) == [] and needs_met(at(42, 30), world, []) == []

  world.brood[0].feed()
  world.brood[0].quiet_until = world.now + 1
  expect needs_met(at(40, 45), world, []) == []
}

test "a starving larva sends nobody out for food while some is stored" {
  var world = two_room_world()
  world.brood = [larva_at(1, lower_room)]
  world.larder.store_crumb(upper_room)
  expect needs_met(at(40, 45), world, []) == [Need.hungry_mouth, Need.fretful_brood]
}

test "an unmet need isn't hidden by a nearer one that's fresh" {
  var mind = Mind()
  neglected = Encounter { need: :hungry_mouth, place: at(36, 45), is_unmet: true }
  fresh = Encounter { need: :hungry_mouth, place: lower_room }
  notice(edit mind, lower_room, two_room_world(), [fresh, neglected])
  expect mind.knows(neglected)
}
