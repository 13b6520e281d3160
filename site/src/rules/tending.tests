import ./ant { Ant }
import ./brood { Complaint, Stage, royal_at }
import ./climate { Lamp, Lowering }
import ./fixtures {
  at, block, finish_errand, ground_without, larva_at, lower_floor, staffed, two_room_world,
  upper_floor, upper_room, young_at,
}
import ./grid { row }
import ./nest { Chamber, Nest }

// The lower room suits a larva when the lamp is right down, and the upper when it's right up.
fn world_with_larva(bed: Cell, lowering: Lowering) -> World {
  var world = two_room_world()
  world.brood = [larva_at(1, bed)]
  world.climate.lamp = Lamp { column: 38, lowering }
  world
}

fn fretting_at(place: Cell) -> Encounter { Encounter { need: :fretful_brood, place } }

test "a larva is carried down from a low lamp, and up again when the lamp is raised" {
  var world = world_with_larva(upper_room, 10), nurse = Body(at(42, 30))
  expect finish_errand(edit nurse, edit world, fretting_at(upper_room)) == :done(:moved_brood)
  expect world.brood[0].bed == at(35, lower_floor) and nurse.place == world.brood[0].bed

  world.climate.lamp.lowering = 0
  errand = fretting_at(nurse.place)
  expect finish_errand(edit nurse, edit world, errand) == :done(:moved_brood)
  expect row(world.brood[0].bed) == upper_floor
}

test "a larva is carried out of a chamber that has been soaked" {
  var world = world_with_larva(upper_room, 0), nurse = Body(at(42, 30))
  for _ in 0..3 { world.climate.drip(upper_room) }
  expect finish_errand(edit nurse, edit world, fretting_at(upper_room)) == :done(:moved_brood)
  expect row(world.brood[0].bed) == lower_floor
}

test "a better chamber is no use if the way to it is blocked" {
  var world = world_with_larva(upper_room, 10), nurse = Body(at(42, 20))
  if world.ground.is_open(at(42, 30)) { world.ground.put(at(42, 30), :plum) }
  expect finish_errand(edit nurse, edit world, fretting_at(upper_room)) == :done(:licked_brood)
  expect world.brood[0].bed == upper_room and not is_fretful(world.brood[0], world)
}

test "nor is it if its floor is covered in food" {
  var world = world_with_larva(upper_room, 10), nurse = Body(at(42, 20))
  for x in 35..=41 { world.larder.store_crumb(at(x, lower_floor)) }
  expect finish_errand(edit nurse, edit world, fretting_at(upper_room)) == :done(:licked_brood)
}

test "if the lamp is raised while she's on her way down, she takes the larva back" {
  var world = world_with_larva(upper_room, 10), nurse = Body(upper_room)
  expect take_turn(edit nurse, edit world, fretting_at(upper_room)) == :underway
  expect nurse.load == :young(1) and world.brood[0].is_held
  world.climate.lamp.lowering = 0
  expect finish_errand(edit nurse, edit world, fretting_at(upper_room)) == :nothing_to_do
  expect world.brood[0].bed == upper_room and not world.brood[0].is_held
}

test "of two nurses who come for one larva at once, only one gets it" {
  var world = world_with_larva(upper_room, 10)
  var first = Body(upper_room), second = Body(upper_room)
  expect take_turn(edit first, edit world, fretting_at(upper_room)) == :underway
  expect take_turn(edit second, edit world, fretting_at(upper_room)) == :nothing_to_do
}

// Positions among the nest's chambers.
const nearer = 0
const farther = 1

// Brood that's too cold at the foot of a shaft, 10 cells from one empty chamber and 25 from
// another. It would be content on any bed of either.
fn world_with_two_nurseries(stage: Stage, is_royal: Bool = false) -> World {
  (floor, lowering) = match stage {
    :egg => (44, 6)
    :larva => (32, 4)
    :cocoon => (32, 7)
  }

  var world = World(1)
  rooms = [Chamber { middle: at(35, floor), reach: 2 }, Chamber { middle: at(50, floor), reach: 2 }]
  world.nest = Nest { chambers: rooms, marked: [] }
  tunnels = block(25, floor, 25, floor + 9) + block(25, floor, 50, floor)
  world.ground = ground_without(tunnels + rooms.flat_map(room => room.cells()))
  world.climate.lamp = Lamp { column: 43, lowering }
  bed = at(25, floor + 9)
  world.brood = [if is_royal { royal_at(1, bed, stage) } else { young_at(1, bed, stage) }]
  expect brood.complaint(stage, world.climate.at(bed, world.now)) == Complaint.cold
  expect world.free_beds().all(free => unease(world.brood[0], free, world) == 0)
  world
}

fn middle_of(room: Int, world: World) -> Cell { world.nest.chambers[room].middle }

fn room_of_the_first(world: World) -> Int? {
  world.nest.chambers.find_where(room => room.holds(world.brood[0].bed))
}

// Has a nurse see to the first of the brood, and returns the chamber that it's in afterward.
fn tend(edit world: World) -> Int? {
  place = world.brood[0].bed
  var nurse = Body(place)
  _ = finish_errand(edit nurse, edit world, fretting_at(place))
  room_of_the_first(world)
}

test "a nurse carries any brood to the nearer chamber, unless the film is on the farther" {
  var world = world_with_two_nurseries(each(Stage.all), is_royal: each(false, true))
  (film, wanted) = each<(Int?, Int)>((none, nearer), (nearer, nearer), (farther, farther))
  world.nest.shaded = film.map(room => middle_of(room, world))
  expect tend(edit world) == wanted
}

test "she takes the last place in the shade, and the nearer chamber once there's none" {
  var world = world_with_two_nurseries(:larva)
  world.nest.shaded = middle_of(farther, world)
  (taken, wanted) = each((9, farther), (10, nearer))
  for i in 0..taken { world.brood.push(larva_at(2 + i, at(48 + i / 2, 32))) }
  expect tend(edit world) == wanted and world.brood_in(world.brood[0].bed) <= 2
}

test "nor is the shade any use if it's covered in food, cut off, or no better for the brood" {
  var world = world_with_two_nurseries(:larva)
  world.nest.shaded = middle_of(farther, world)
  match each("food", "cut off", "soaked") {
    "food" => for x in 48..=52 { world.larder.store_crumb(at(x, 32)) }
    "cut off" => world.ground.put(at(43, 32), :plum)
    else => for _ in 0..2 { world.climate.drip(at(50, 32)) }
  }

  expect tend(edit world) == nearer
}

test "a better bed in the shade comes before the best one elsewhere, until it's tended again" {
  var world = world_with_two_nurseries(:larva)
  world.nest.shaded = middle_of(farther, world)
  world.climate.lamp.column = 30
  world.climate.drip(world.brood[0].bed)
  expect tend(edit world) == farther and unease(world.brood[0], world.brood[0].bed, world) > 0
  expect tend(edit world) == nearer
}

test "contented brood isn't carried to the shade" {
  var world = world_with_two_nurseries(:larva)
  expect tend(edit world) == nearer
  world.nest.shaded = middle_of(farther, world)
  world.now += contented_patience
  expect is_fretful(world.brood[0], world) and tend(edit world) == nearer
}

test "of two nurses who set off for the last place in the shade, the second turns to the nearer" {
  var world = world_with_two_nurseries(:larva)
  world.nest.shaded = middle_of(farther, world)
  errand = fretting_at(world.brood[0].bed)
  world.brood.push(larva_at(2, errand.place))
  for i in 0..9 { world.brood.push(larva_at(3 + i, at(48 + i / 2, 32))) }
  var nurses = List.filled(2, Body(errand.place))
  for edit nurse in nurses {
    expect take_turn(edit nurse, edit world, errand) == :underway
    expect nurse.route.last() == at(52, 32)
  }

  for edit nurse in nurses {
    expect finish_errand(edit nurse, edit world, errand) == :done(:moved_brood)
  }

  expect world.brood[0].bed == at(52, 32) and world.brood[1].bed == at(37, 32)
}

test "one who has set off for the shade finishes her trip when the film is moved or taken off" {
  var world = world_with_two_nurseries(:larva)
  world.queen.eggs_laid = 1
  var farm = staffed(world, [Ant(2, world.brood[0].bed, world.now)])
  expect farm.shade(middle_of(farther, world))
  while not farm.world.brood[0].is_held { farm.tick() }
  for _ in 0..each(0, 12, 22) { farm.tick() }
  expect farm.world.brood[0].is_held and farm.shade(middle_of(each(farther, nearer), world))
  while farm.world.brood[0].is_held { farm.tick() }
  expect room_of_the_first(farm.world) == farther
}
