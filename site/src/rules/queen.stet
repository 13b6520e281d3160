// When and where the queen lays.
import ./brood { Young }
import ./calendar { hour }
import ./grid { Cell, distance }
import ./world { World }

// She raises this many workers from her own body, and replaces them, so a colony never dies out.
pub const fewest_workers = 5
const founders_haste = 14

// Lays an egg beside her, if one is due and there's floor for it.
pub fn lay(edit world: World, here: Cell, workers: Int) {
  claim identical(world.ground, old world.ground)

  if world.now < world.next_egg_due { return }
  if workers + world.brood.count(young => young.is_provisioned) >= fewest_workers { return }
  bed = emptiest_beside(here, world.nest.floors(world.ground), world) else return
  world.eggs_laid += 1
  world.brood.push(Young(world.eggs_laid, bed, haste: founders_haste, is_provisioned: true))
  world.next_egg_due = world.now + hour / 2
}

fn emptiest_beside(here: Cell, beds: [Cell], world: World) -> Cell? {
  beds.filter(bed => distance(bed, here) <= 2).min_by(bed => world.brood_in(bed))
}
