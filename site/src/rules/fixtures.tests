// Small hand-made scenes that the tests share. The few helpers that set a type's private fields
// have to be beside it: `royal_at` and `ripe_royal_at` in brood.tests, and `climate_with` in
// climate.tests.
import random
import ./ant { Ant }
import ./body { Body }
import ./brood { Stage, Young, ripe_royal_at }
import ./calendar { day, hour }
import ./climate { Climate }
import ./farm { Farm }
import ./flight { Wings }
import ./grid { Cell }
import ./mind { Encounter, Need }
import ./nest { Chamber, Nest }
import ./sand { Ground }
import ./upbringing { Upbringing }
import ./winged { WingedQueen }
import ./work { Outcome }
import ./world { World }

pub fn at(x: Int, y: Int) -> Cell { grid.cell_at(x, y) else panic("that's outside the box") }

// Fresh sand with just these cells dug out.
pub fn ground_without(cells: [Cell]) -> Ground {
  var rng = random.new(1)
  var ground = Ground.poured(edit rng)
  for cell in cells { _ = ground.dig(cell) }
  ground
}

// The cells of a rectangle, including both corners.
pub fn block(left: Int, top: Int, right: Int, bottom: Int) -> List<Cell> {
  var cells = List<Cell>()
  for y in top..=bottom {
    for x in left..=right { cells.push(at(x, y)) }
  }

  cells
}

// The rooms of `two_room_world`: the row of each one's floor, and the middle of that floor.
pub const upper_floor = 20
pub const lower_floor = 45
pub const upper_room: Cell = at(38, upper_floor)
pub const lower_room: Cell = at(38, lower_floor)

// A straight shaft down from the door, with two chambers to its left.
pub fn two_room_world() -> World {
  var world = World(1)
  rooms = [Chamber { middle: upper_room, reach: 3 }, Chamber { middle: lower_room, reach: 3 }]
  world.nest = Nest { chambers: rooms, marked: [] }
  world.ground = ground_without(block(42, 14, 42, 45) + rooms.flat_map(room => room.cells()))
  world
}

// Has one worker see an errand through, while the rest of the world stands still.
pub fn finish_errand(edit worker: Body, edit world: World, errand: Encounter) -> Outcome {
  for _ in 0..1000 {
    if worker.carry_on(world.ground) { continue }
    outcome = ant.work_on(errand, edit worker, edit world)
    if outcome != :underway { return outcome }
  }

  :underway
}

// Has a digger relieve a crowd at this place, until she has widened its chamber and dug all that's
// marked.
pub fn widen(edit world: World, middle: Cell) {
  narrow = copy world.nest.chambers.first_where(chamber => chamber.middle == middle)
  var digger = Body(middle)
  while world.nest.chambers.any(chamber => chamber == narrow) {
    world.nest.next_survey = 0
    _ = finish_errand(edit digger, edit world, Encounter { need: :crowding, place: middle })
  }

  while world.nest.faces(world.ground).first() is some(face) {
    _ = finish_errand(edit digger, edit world, Encounter { need: :open_face, place: face })
  }
}

// A larva that has just hatched, and is hungry.
pub fn larva_at(id: Int, bed: Cell) -> Young {
  var young = Young(id, bed)
  weather = Climate()
  while young.stage == :egg { young.grow(weather, 0) }
  young
}

// Brood that has just reached a stage, and needs no meals.
pub fn young_at(id: Int, bed: Cell, stage: Stage) -> Young {
  var young = Young(id, bed, haste: 100, is_provisioned: true)
  weather = Climate()
  while young.stage != stage { young.grow(weather, 0) }
  young
}

// A farm with a fed queen and food stored, in which this brood is all that could want anything.
pub fn farm_with(nursery: [Young], weather: Climate) -> Farm {
  var world = two_room_world()
  for young in nursery { _ = world.ground.dig(young.bed) }
  world.brood = nursery
  world.climate = weather
  world.larder.store_crumb(at(35, 45))
  staffed(world, [Ant(99, at(42, 30), 0)])
}

// A worker in the shaft of `two_room_world` who has taken up a need.
pub fn worker_on(id: Int, need: Need) -> Ant {
  var worker = Ant(id, at(42, 30), 0)
  for _ in 0..80 { worker.mind.meet(Encounter { need, place: at(42, 31) }) }
  worker.mind.choose_errand(:grown)
  worker
}

// A nurse who has lifted the brood at this position from under a low lamp, and walked to `goal`.
// The lamp is then put back.
pub fn carry(edit world: World, position: Int, goal: Cell) -> Body {
  lowering = replace(edit world.climate.lamp.lowering, climate.lowest_lamp)
  var nurse = Body(world.brood[position].bed)
  expect nurse.head_for(goal, world)
  brood.pick_up(edit nurse, edit world, position)
  while nurse.place != goal { expect nurse.carry_on(world.ground) }
  world.climate.lamp.lowering = lowering
  nurse
}

// A farm with these workers and winged queens, in which the queen is counted as having laid them.
pub fn staffed(take world: World, ants: [Ant]) -> Farm {
  for ant in ants { world.queen.eggs_laid = max(world.queen.eggs_laid, ant.id) }
  Farm.of(world, ants)
}

// A winged queen who has just emerged in this world, after being content for 80% of her time.
pub fn winged_queen(edit world: World, id: Int, place: Cell) -> Ant {
  world.winged[id] = WingedQueen { scent: place, last_meal: world.now }
  wings = Wings { upbringing: Upbringing { ticks: 2800, content: 2240 } }
  Ant { ..Ant(id, place, world.now), wings }
}

// It's 10:00 on day 30, and the queen is laying no more eggs.
pub fn grown_world() -> World {
  var world = two_room_world()
  world.now = 29 * day + 10 * hour
  world.queen.eggs_laid = 101
  world.queen.next_egg_due = 999 * day
  world
}

// The 101st egg is a tick away from emerging, 140 hours after it was laid. Its bed suits it, so by
// then it will have been content for this many ticks.
pub fn farm_with_a_ripe_royal(content: Int) -> Farm {
  var world = grown_world()
  so_far = Upbringing { ticks: 140 * hour - 1, content: content - 1 }
  world.brood = [ripe_royal_at(101, upper_room, so_far)]
  staffed(world, [Ant(99, lower_room, world.now)])
}

// It's this hour on day 33, and Clover the 3rd has just been fed in the lower room. The mound is
// five grains high, with its top six cells to the right of the door.
pub fn farm_with_a_winged_queen(hour_of_day: Int) -> Farm {
  var world = grown_world()
  world.now = 32 * day + hour_of_day * hour
  world.queen.last_royal_egg = 20 * day
  world.larder.store_crumb(at(36, 20))
  for height in 0..5 {
    for cell in block(44 + height, 13 - height, 52 - height, 13 - height) {
      if world.ground.is_open(cell) { world.ground.put(cell, :coral) }
    }
  }

  clover = winged_queen(edit world, 101, lower_room)
  staffed(world, [clover])
}
