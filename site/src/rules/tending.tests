import ./climate { Lamp, Lowering }
import ./fixtures { at, finish_errand, larva_at, two_room_world }
import ./grid { row }

const upper_floor = 20
const lower_floor = 45

// The lower room suits a larva when the lamp is right down, and the upper when it's right up.
fn world_with_larva(floor: Int, lowering: Lowering) -> World {
  var world = two_room_world()
  world.brood = [larva_at(1, at(38, floor))]
  world.climate.lamp = Lamp { column: 38, lowering }
  world
}

fn fretting_on(floor: Int) -> Encounter { Encounter { need: :fretful_brood, place: at(38, floor) } }

test "a larva is carried down from a low lamp, and up again when the lamp is raised" {
  var world = world_with_larva(upper_floor, 10), nurse = Body(at(42, 30))
  expect finish_errand(edit nurse, edit world, fretting_on(upper_floor)) == :done(:moved_brood)
  expect world.brood[0].bed == at(35, lower_floor) and nurse.place == world.brood[0].bed

  world.climate.lamp.lowering = 0
  errand = Encounter { need: :fretful_brood, place: nurse.place }
  expect finish_errand(edit nurse, edit world, errand) == :done(:moved_brood)
  expect row(world.brood[0].bed) == upper_floor
}

test "a larva is carried out of a chamber that has been soaked" {
  var world = world_with_larva(upper_floor, 0), nurse = Body(at(42, 30))
  for _ in 0..3 { world.climate.drip(at(38, upper_floor)) }
  expect finish_errand(edit nurse, edit world, fretting_on(upper_floor)) == :done(:moved_brood)
  expect row(world.brood[0].bed) == lower_floor
}

test "a better chamber is no use if the way to it is blocked" {
  var world = world_with_larva(upper_floor, 10), nurse = Body(at(42, 20))
  if world.ground.is_open(at(42, 30)) { world.ground.put(at(42, 30), :plum) }
  expect finish_errand(edit nurse, edit world, fretting_on(upper_floor)) == :done(:licked_brood)
  expect world.brood[0].bed == at(38, upper_floor) and not is_fretful(world.brood[0], world)
}

test "nor is it if its floor is covered in food" {
  var world = world_with_larva(upper_floor, 10), nurse = Body(at(42, 20))
  for x in 35..=41 { world.larder.store_crumb(at(x, lower_floor)) }
  expect finish_errand(edit nurse, edit world, fretting_on(upper_floor)) == :done(:licked_brood)
}

test "if the lamp is raised while she's on her way down, she takes the larva back" {
  var world = world_with_larva(upper_floor, 10), nurse = Body(at(38, upper_floor))
  expect take_turn(edit nurse, edit world, fretting_on(upper_floor)) == :underway
  expect nurse.load == :young(1) and world.brood[0].is_held
  world.climate.lamp.lowering = 0
  expect finish_errand(edit nurse, edit world, fretting_on(upper_floor)) == :nothing_to_do
  expect world.brood[0].bed == at(38, upper_floor) and not world.brood[0].is_held
}

test "of two nurses who come for one larva at once, only one gets it" {
  var world = world_with_larva(upper_floor, 10)
  var first = Body(at(38, upper_floor)), second = Body(at(38, upper_floor))
  expect take_turn(edit first, edit world, fretting_on(upper_floor)) == :underway
  expect take_turn(edit second, edit world, fretting_on(upper_floor)) == :nothing_to_do
}
