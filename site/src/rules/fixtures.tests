// Small hand-made scenes that the tests of the rules share.
import random
import ./ant { Ant }
import ./body { Body }
import ./brood { Stage, Young }
import ./climate { Climate }
import ./farm { Farm }
import ./flight { Wings }
import ./grid { Cell }
import ./mind { Encounter, Need }
import ./nest { Chamber, Nest }
import ./sand { Ground }
import ./upbringing { Upbringing }
import ./winged { WingedQueen }
import ./work { Outcome }
import ./world { World }

pub fn at(x: Int, y: Int) -> Cell { grid.cell_at(x, y) else panic("that's outside the box") }

// Fresh sand with just these cells dug out.
pub fn ground_without(cells: [Cell]) -> Ground {
  var rng = random.new(1)
  var ground = Ground.poured(edit rng)
  for cell in cells { _ = ground.dig(cell) }
  ground
}

// The cells of a rectangle, including both corners.
pub fn block(left: Int, top: Int, right: Int, bottom: Int) -> List<Cell> {
  var cells = List<Cell>()
  for y in top..=bottom {
    for x in left..=right { cells.push(at(x, y)) }
  }

  cells
}

// The rooms of `two_room_world`: the row of each one's floor, and the middle of that floor.
pub const upper_floor = 20
pub const lower_floor = 45
pub const upper_room: Cell = at(38, upper_floor)
pub const lower_room: Cell = at(38, lower_floor)

// A straight shaft down from the door, with two chambers to its left.
pub fn two_room_world() -> World {
  var world = World(1)
  rooms = [Chamber { middle: upper_room, reach: 3 }, Chamber { middle: lower_room, reach: 3 }]
  world.nest = Nest { chambers: rooms, marked: [] }
  world.ground = ground_without(block(42, 14, 42, 45) + rooms.flat_map(room => room.cells()))
  world
}

// Has one worker see an errand through, while the rest of the world stands still.
pub fn finish_errand(edit worker: Body, edit world: World, errand: Encounter) -> Outcome {
  for _ in 0..1000 {
    if worker.carry_on(world.ground) { continue }
    outcome = ant.work_on(errand, edit worker, edit world)
    if outcome != :underway { return outcome }
  }

  :underway
}

// A larva that has just hatched, and is hungry.
pub fn larva_at(id: Int, bed: Cell) -> Young {
  var young = Young(id, bed)
  weather = Climate()
  while young.stage == :egg { young.grow(weather, 0) }
  young
}

// Brood that has just reached a stage, and needs no meals.
pub fn young_at(id: Int, bed: Cell, stage: Stage) -> Young {
  var young = Young(id, bed, haste: 100, is_provisioned: true)
  weather = Climate()
  while young.stage != stage { young.grow(weather, 0) }
  young
}

// A farm with a fed queen and food stored, in which this brood is all that could want anything.
pub fn farm_with(nursery: [Young], weather: Climate) -> Farm {
  var world = two_room_world()
  for young in nursery { _ = world.ground.dig(young.bed) }
  world.brood = nursery
  world.climate = weather
  world.larder.store_crumb(at(35, 45))
  staffed(world, [Ant(99, at(42, 30), 0)])
}

// A worker in the shaft of `two_room_world` who has taken up a need.
pub fn worker_on(id: Int, need: Need) -> Ant {
  var worker = Ant(id, at(42, 30), 0)
  for _ in 0..80 { worker.mind.meet(Encounter { need, place: at(42, 31) }) }
  worker.mind.choose_errand(:grown)
  worker
}

// A nurse who has lifted the brood at this position from under a low lamp, and walked to `goal`.
// The lamp is then put back.
pub fn carry(edit world: World, position: Int, goal: Cell) -> Body {
  lowering = replace(edit world.climate.lamp.lowering, climate.lowest_lamp)
  var nurse = Body(world.brood[position].bed)
  expect nurse.head_for(goal, world)
  brood.pick_up(edit nurse, edit world, position)
  while nurse.place != goal { expect nurse.carry_on(world.ground) }
  world.climate.lamp.lowering = lowering
  nurse
}

// A farm with these workers, in which the queen is counted as having laid them.
pub fn staffed(take world: World, workers: [Ant]) -> Farm {
  for worker in workers {
    world.queen.eggs_laid = max(world.queen.eggs_laid, worker.id)
  }

  Farm.of(world, workers)
}

// A winged queen who has just emerged in this world, after being content for 80% of her time.
pub fn winged_queen(edit world: World, id: Int, place: Cell) -> Ant {
  world.winged[id] = WingedQueen { scent: place, last_meal: world.now }
  wings = Wings { upbringing: Upbringing { ticks: 2800, content: 2240 } }
  Ant { ..Ant(id, place, world.now), wings }
}
