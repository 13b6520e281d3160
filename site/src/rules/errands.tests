// Each job can see the whole world, but mustn't lead a worker to a need that she hasn't met.
import random
import ./ant
import ./body { Body }
import ./fixtures { at, block, larva_at, two_room_world }
import ./grid { Cell }
import ./mind { Encounter, Need }
import ./world { World }

// Three galleries lead off the shaft, with a larva that wants nothing in each cell of them.
const galleries = block(30, 24, 41, 24) + block(30, 28, 41, 28) + block(30, 32, 41, 32)

fn world_with(need: Need, needy: [Cell]) -> World {
  var world = two_room_world()
  world.larder.store_crumb(at(36, 20))
  for id, bed in galleries {
    _ = world.ground.dig(bed)
    var larva = larva_at(id, bed)
    if need != :hungry_mouth or not needy.has(bed) { larva.feed() }
    if need != :fretful_brood or not needy.has(bed) { larva.quiet_until = world.now + 1 }
    world.brood.push(larva)
  }

  if need == :open_face { world.nest.mark(needy) }
  if need == :loose_seed {
    for place in needy { expect world.larder.add_seed(grid.column(place)) }
  }

  world
}

fn places_for(need: Need) -> List<Cell> {
  match need {
    :open_face => galleries.map(cell => cell - grid.width)
    :loose_seed => block(20, 13, 41, 13)
    else => galleries
  }
}

// A crowd and a famine aren't relieved where they're met, so they aren't tried here.
test "until she can sense another need, it makes no difference to her errand" (seed: u16) {
  set_time_limit(120s)
  need = each(Need.fretful_brood, :loose_seed, :open_face, :hungry_mouth)
  var rng = random.new(seed), places = places_for(need)
  rng.shuffle(edit places)
  (errand, other) = (Encounter { need, place: places[0] }, places[1])

  // Somebody may have seen to the need that she met.
  met: List<Cell> = if rng.chance(0.5) { [errand.place] } else { [] }
  var world = world_with(need, met + [other]), quieter = world_with(need, met)
  var worker = Body(at(42, rng.between(14, 45))), twin = Body(worker.place)
  while not world.ground.can_sense(worker.place, other) {
    if worker.carry_on(world.ground) and twin.carry_on(quieter.ground) { continue }
    outcome = ant.work_on(errand, edit worker, edit world)
    expect outcome == ant.work_on(errand, edit twin, edit quieter) and worker == twin
    if outcome != :underway { return }
  }
}
