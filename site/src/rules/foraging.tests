import ./fixtures { at, finish_errand, lower_room, two_room_world, upper_room }
import ./larder { Pile, Seed }

test "a forager brings one crumb from the seed that she saw to the nearest chamber" {
  var world = two_room_world(), forager = Body(lower_room)
  expect world.larder.add_seed(10)
  errand = Encounter { need: :loose_seed, place: at(10, 13) }
  expect finish_errand(edit forager, edit world, errand) == :done(:gathered_a_crumb)
  expect world.larder.seeds == [Seed { column: 10, crumbs: 5 }]
  expect world.larder.piles == [Pile { place: at(36, 20), crumbs: 1 }]
}

test "if her seed has gone, she knows nothing of one at the other end of the box" {
  var world = two_room_world(), forager = Body(upper_room)
  expect world.larder.add_seed(70)
  errand = Encounter { need: :loose_seed, place: at(10, 13) }
  expect finish_errand(edit forager, edit world, errand) == :nothing_to_do
  expect forager.place == at(10, 13) and world.larder.stored() == 0
}
