import ./fixtures { at, block, finish_errand, larva_at, lower_room, two_room_world, upper_room }
import ./queen { Queen }
import ./senses

fn hungry_at(place: Cell) -> Encounter { Encounter { need: :hungry_mouth, place } }

test "a nurse takes one crumb from the granary to the larva that begged" {
  var world = two_room_world(), nurse = Body(at(42, 30))
  world.brood = [larva_at(1, at(40, 20)), larva_at(2, at(36, 45))]
  for _ in 0..2 { world.larder.store_crumb(at(36, 20)) }
  expect finish_errand(edit nurse, edit world, hungry_at(at(36, 45))) == :done(:served_a_meal)
  expect world.brood.map(larva => larva.is_hungry()) == [true, false]
  expect world.larder.stored() == 1 and world.queen.meals == 2
}

test "a hungry queen is fed too, but not from an empty granary" {
  var world = two_room_world(), nurse = Body(at(42, 30))
  world.queen.scent = lower_room
  world.queen.meals = 0
  expect finish_errand(edit nurse, edit world, hungry_at(lower_room)) == :not_yet
  world.larder.store_crumb(at(36, 20))
  expect finish_errand(edit nurse, edit world, hungry_at(lower_room)) == :done(:served_a_meal)
  expect world.queen.meals == 1 and world.larder.piles.is_empty()
}

test "a crumb that's no longer wanted goes back, and not to a larva that she hasn't met" {
  var world = two_room_world(), nurse = Body(at(42, 30))
  world.brood = [larva_at(1, upper_room)]
  nurse.load = :crumb
  expect finish_errand(edit nurse, edit world, hungry_at(lower_room)) == :nothing_to_do
  expect world.larder.stored() == 1 and nurse.load == :nothing
}

test "of two nurses who hear one larva beg, only one goes for food" {
  var world = two_room_world(), first = Body(at(37, 45)), second = Body(lower_room)
  world.brood = [larva_at(1, at(36, 45))]
  world.larder.store_crumb(at(36, 20))
  expect take_turn(edit first, edit world, hungry_at(at(36, 45))) == :underway
  expect take_turn(edit second, edit world, hungry_at(at(36, 45))) == :not_yet
}

test "a crumb for a neglected queen doesn't go to a larva that has only just begun to beg" {
  var world = two_room_world(), nurse = Body(at(42, 30))
  world.brood = [larva_at(1, lower_room)]
  world.queen = Queen { scent: lower_room, meals: 0, hungry_for: 8 * hour }
  world.larder.store_crumb(at(36, 20))
  errand = Encounter { ..hungry_at(lower_room), is_unmet: true }
  expect finish_errand(edit nurse, edit world, errand) == :done(:served_a_meal)
  expect world.queen.meals == 1 and world.queen.hungry_for == 0 and world.brood[0].is_hungry()
}

test "a nurse knows nothing of a hungry larva that's close by, but behind a wall" {
  var world = two_room_world(), nurse = Body(upper_room)
  for cell in block(36, 25, 41, 25) { _ = world.ground.dig(cell) }
  world.brood = [larva_at(1, at(36, 25))]
  nurse.load = :crumb
  expect finish_errand(edit nurse, edit world, hungry_at(upper_room)) == :nothing_to_do
  expect world.brood[0].is_hungry() and world.larder.stored() == 1
}

test "a nurse follows the queen to another chamber, but only if it was the queen that she met" {
  var world = two_room_world(), nurse = Body(lower_room)
  world.larder.store_crumb(at(36, 45))
  world.queen = Queen { scent: lower_room, meals: 0 }
  has_met_her = each(true, false)
  errand = if has_met_her { senses.all_needs(world, [])[0] } else { hungry_at(lower_room) }
  world.queen.scent = upper_room
  expect finish_errand(edit nurse, edit world, errand) != :underway
  expect world.queen.meals == Int(has_met_her)
}
