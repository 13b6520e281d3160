// Where an ant goes when she has no job. That decides which needs she'll meet next: the young stay
// by the brood, the old drift outside, and all take turns at making a round of the nest.
import ./body { Body }
import ./brood
import ./calendar { hour }
import ./grid { Cell, distance }
import ./mind { Temperament }
import ./nest
import ./world { World }

pub fn stroll(edit idler: Body, edit world: World, temperament: Temperament) {
  claim identical(world, World { ..old world, rng: world.rng }) and idler.load == old idler.load

  idler.head_for(world.rng.choice(haunts(edit world, temperament)) else return, world)
  idler.pause = world.rng.between(hour / 4, if temperament == :regal { 6 * hour } else { 2 * hour })
}

// The places that she might make for this time.
fn haunts(edit world: World, temperament: Temperament) -> List<Cell> {
  follows_her_bent = world.rng.chance(0.6)
  match temperament {
    :founding => world.nest.floors(world.ground)
    :regal => best_beds_for_eggs(world)
    :young if follows_her_bent => world.brood.map(young => young.bed)
    :elderly if follows_her_bent => world.ground.landings()
    else => some_chamber(edit world)
  }
}

fn some_chamber(edit world: World) -> List<Cell> {
  chamber = world.rng.choice(world.nest.chambers) else return []
  chamber.cells().filter(cell => world.ground.is_open(cell))
}

fn best_beds_for_eggs(world: World) -> List<Cell> {
  var beds = world.free_beds()
  beds.sort_by(bed => brood.discomfort(:egg, world.climate.at(bed, world.now)))
  beds.truncate(6)
  beds
}

// A round takes in all the brood, the queen, the diggings and any winged queens who are in the
// nest, whether they need anything or not.
pub fn stops_of_a_round(world: World) -> List<Cell> {
  diggings = world.nest.marked.filter_map(face => nest.stance(world.ground, face))
  winged = world.winged.values().map(queen => queen.scent).filter(grid.is_underground)
  world.brood.map(young => young.bed) + [world.queen.scent] + diggings + winged
}

// She crosses off the stops that she can make out from here, and sets off for the nearest other.
pub fn patrol(edit walker: Body, edit stops: List<Cell>, world: World) {
  claim walker.load == old walker.load

  stops.retain(stop => not world.ground.can_sense(walker.place, stop))

  // The queen may have moved since the round began, so it ends wherever she is now.
  queen = world.queen.scent
  if stops.is_empty() and not world.ground.can_sense(walker.place, queen) { stops.push(queen) }

  next = stops.min_by(stop => distance(walker.place, stop)) else return
  if not walker.head_for(next, world) { stops.retain(stop => stop != next) }
}
