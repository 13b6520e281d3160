// A digger takes a marked grain, carries it out of the nest, and adds it to the mound.
import ./body { Body }
import ./calendar { hour }
import ./grid { Cell, Column, distance }
import ./mind { Encounter }
import ./nest
import ./sand { Ground, Hue }
import ./survey
import ./work { Outcome, underway_if }
import ./world { World }

const tallest_mound = 10

// Nothing more is marked out past this many cells, since the mound has to hold all their grains.
const largest_nest = 640

// Nor is anything more marked while this many grains are still waiting.
const longest_backlog = 45

pub fn take_turn(edit digger: Body, edit world: World, errand: Encounter) -> Outcome {
  claim every hue: Hue {
    world.ground.count(hue) + Int(digger.holds(hue))
      == old world.ground.count(hue) + Int(old digger.holds(hue))
  }

  claim every cell: Cell {
    if world.ground.is_undug(cell) { (old world.ground).is_undug(cell) }
  }

  // She sets off only for the mound, for the place that she met, or for digging that she knows of.
  claim if digger.new_goal(old digger) is some(goal) {
    if old digger.load != :nothing {
      not grid.is_underground(goal)
    } else {
      distance(goal, errand.place) <= 1 or any face in old world.nest.marked {
        nest.stance(old world.ground, face) == goal
          and may_know_of(face, old digger.place, errand, old world)
      }
    }
  }

  match digger.load {
    :grain(hue) => haul(edit digger, edit world, hue)
    :nothing => excavate(edit digger, edit world, errand)
    else => panic("her load always goes with her errand")
  }
}

spec fn may_know_of(face: Cell, here: Cell, errand: Encounter, world: World) -> Bool {
  world.ground.can_sense(here, face)
    or (errand.need == :crowding and distance(face, errand.place) <= 15)
}

fn excavate(edit digger: Body, edit world: World, errand: Encounter) -> Outcome {
  face = nearest_face(world, digger.place, errand) else {
    if errand.need != :crowding { return return_to(edit digger, world, errand.place) }
    if not mark_out(edit world, errand.place) { return :nothing_to_do }
    digger.wait(2)
    return :underway
  }

  stance = nest.stance(world.ground, face) else panic("a face has an open side")
  if digger.place != stance { return underway_if(digger.head_for(stance, world)) }
  world.nest.unmark(face)
  world.nest.undug_for = 0
  if world.ground.dig(face) is some(hue) { digger.load = :grain(hue) }
  digger.wait(2)
  :underway
}

// Any digging near a crowd will relieve it. Other digging she has to sense for herself.
fn nearest_face(world: World, digger: Cell, errand: Encounter) -> Cell? {
  faces = world.nest.faces(world.ground).filter(face => match errand.need {
    :crowding => distance(face, errand.place) <= survey.digging_range
    else => world.ground.can_sense(digger, face)
  })

  faces.min_by(face => distance(face, digger))
}

// She goes back to a face that she met. If it has been dug, there may be more behind it.
fn return_to(edit digger: Body, world: World, face: Cell) -> Outcome {
  stance = nest.stance(world.ground, face) else return :nothing_to_do
  goal = if world.ground.is_open(face) { face } else { stance }
  underway_if(goal != digger.place and digger.head_for(goal, world))
}

pub fn has_room_to_grow(world: World) -> Bool {
  world.ground.hollow_size() + world.nest.marked.size < largest_nest
}

pub fn may_mark_out(world: World) -> Bool {
  world.now >= world.nest.next_survey and world.nest.marked.size <= longest_backlog
}

fn mark_out(edit world: World, crowded: Cell) -> Bool {
  claim identical(world, World { ..old world, nest: world.nest, rng: world.rng })

  if not may_mark_out(world) or not has_room_to_grow(world) { return false }
  world.nest.undug_for = 0
  world.nest.next_survey = world.now + hour
  plan =
    survey.plan(world.ground, world.nest, world.climate, crowded, edit world.rng) else return false
  world.nest.mark(plan.cells)
  if plan.chamber is some(chamber) { world.nest.add(chamber) }

  // The larger the nest, the longer the colony puts up with a crush before it digs again.
  world.nest.next_survey += world.ground.hollow_size() * hour / 11
  true
}

fn haul(edit digger: Body, edit world: World, grain: Hue) -> Outcome {
  here = digger.place
  if world.ground.is_open(here) and is_tipping_place(world.ground, here) {
    world.ground.put(here, grain)
    digger.load = :nothing
    return :done(:dug_a_grain)
  }

  if choose_tipping_place(edit world) is some(goal) { digger.head_for(goal, world) }
  :underway
}

// She'd rather walk three cells further than climb one higher, which gives the mound its slope.
fn choose_tipping_place(edit world: World) -> Cell? {
  claim identical(world, World { ..old world, rng: world.rng })

  whims = List.filled_by(grid.width, _ => world.rng.below(7))
  world.ground.landings().filter(cell => is_tipping_place(world.ground, cell)).min_by(cell => {
    x = grid.column(cell)
    (x - grid.door_column).abs() - 3 * grid.row(cell) + whims[x]
  })
}

// A grain may go on top of the mound wherever it wouldn't make a cliff or hang over the door.
fn is_tipping_place(ground: Ground, cell: Cell) -> Bool {
  x = grid.column(cell)
  height = mound_height(ground, x)
  cell == ground.landing(x)
    and not grid.is_underground(cell)
    and (x - grid.door_column).abs() >= 2
    and height < tallest_mound
    and height <= mound_height(ground, max(x - 1, 0))
    and height <= mound_height(ground, min(x + 1, grid.width - 1))
}

fn mound_height(ground: Ground, x: Column) -> Int {
  max(grid.surface_row - 1 - grid.row(ground.landing(x)), 0)
}
