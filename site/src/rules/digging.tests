import ./farm { Farm }
import ./fixtures { at, finish_errand, lower_room, two_room_world, upper_room, worker_on }
import ./keeping { run_for }
import ./routes

test "a digger carries the marked grain out, and it keeps its color on the mound" {
  var world = two_room_world(), digger = Body(upper_room)
  face = at(43, 45)
  color = world.ground.grains[face]
  world.nest.mark([face])
  errand = Encounter { need: :open_face, place: face }
  expect finish_errand(edit digger, edit world, errand) == :done(:dug_a_grain)
  expect world.ground.is_open(face) and world.nest.marked.is_empty()
  expect grid.row(digger.place) == 13 and world.ground.grains[digger.place] == color
}

test "she begins new work near the place where she felt crowded" {
  var world = two_room_world(), digger = Body(at(42, 30))
  crowded = each(upper_room, lower_room)
  expect take_turn(edit digger, edit world, Encounter { need: :crowding, place: crowded })
    == :underway
  expect world.nest.faces(world.ground).any(face => distance(face, crowded) <= 15)
}

test "the mound has room for the largest nest and one more plan, and never shuts the door" {
  var world = two_room_world()
  while choose_tipping_place(edit world) is some(cell) and world.ground.is_open(cell) {
    world.ground.put(cell, :plum)
    expect routes.find(
      world.ground,
      world.trails,
      upper_room,
      world.ground.landing(grid.column(cell)),
    ) is not none
  }

  // A plan has at most 44 cells of chamber and 30 of tunnel.
  expect world.ground.mound_size() >= largest_nest + 74
}

test "if the mound has no room at all, an old digger keeps her grain and doesn't die with it" {
  var world = two_room_world(), digger = worker_on(1, :open_face)
  while choose_tipping_place(edit world) is some(cell) and world.ground.is_open(cell) {
    world.ground.put(cell, :plum)
  }

  world.now = 30 * 24 * hour
  world.queen.eggs_laid = 1
  digger.body.load = :grain(:teal)
  var farm = Farm.of(world, [digger])
  run_for(edit farm, 12 * hour)
  expect farm.ants[1].body.load == :grain(:teal) and farm.world.ground == world.ground
}

test "an ant who has two grains tipped on her climbs to the top of them" {
  var ground = two_room_world().ground, buried = Body(at(50, 13))
  for cell in [at(50, 13), at(50, 12)] {
    if ground.is_open(cell) { ground.put(cell, :plum) }
  }

  expect buried.carry_on(ground) and buried.place == at(50, 11)
}

test "no grain is tipped into a hole in the surface" {
  var ground = two_room_world().ground
  _ = ground.dig(at(50, 14))
  expect ground.landing(50) == at(50, 14) and not is_tipping_place(ground, at(50, 14))
}

test "if the digging that she met is finished, she knows nothing of more further down" {
  var world = two_room_world(), digger = Body(upper_room)
  world.nest.mark([at(43, 33)])
  errand = Encounter { need: :open_face, place: at(35, 20) }
  expect finish_errand(edit digger, edit world, errand) == :nothing_to_do
  expect world.nest.marked == [at(43, 33)]
}
