// Where an ant goes when she has no job. That decides which needs she'll meet next: the young stay
// by the brood, and the old drift outside.
import ./body { Body }
import ./brood
import ./calendar { hour }
import ./grid { Cell }
import ./mind { Temperament }
import ./world { World }

pub fn stroll(edit idler: Body, edit world: World, temperament: Temperament) {
  claim identical(world, World { ..old world, rng: world.rng }) and idler.load == old idler.load

  idler.head_for(world.rng.choice(haunts(edit world, temperament)) else return, world)
  idler.pause = world.rng.between(hour / 4, if temperament == :regal { 6 * hour } else { 2 * hour })
}

// The places that she might make for this time.
fn haunts(edit world: World, temperament: Temperament) -> List<Cell> {
  follows_her_bent = world.rng.chance(0.6)
  match temperament {
    :founding => world.nest.floors(world.ground)
    :regal => best_beds_for_eggs(world)
    :young if follows_her_bent => world.brood.map(young => young.bed)
    :elderly if follows_her_bent => List.filled_by(grid.width, x => world.ground.landing(x))
    else => some_chamber(edit world)
  }
}

fn some_chamber(edit world: World) -> List<Cell> {
  chamber = world.rng.choice(world.nest.chambers) else return []
  chamber.cells().filter(cell => world.ground.is_open(cell))
}

fn best_beds_for_eggs(world: World) -> List<Cell> {
  var beds = world.free_beds()
  beds.sort_by(bed => brood.discomfort(:egg, world.climate.at(bed, world.now)))
  beds.truncate(6)
  beds
}
