// The needs that an ant can make out from where she stands.
import ./digging
import ./grid { Cell }
import ./mind { Encounter, Mind, Need }
import ./tending
import ./world { World }

// How much of a chamber an ant likes to have to herself.
const cells_per_ant = 3

// Everywhere that there's a need just now. No ant is ever shown this list.
pub fn all_needs(world: World, ants: [Cell]) -> List<Encounter> {
  found(:open_face, world.nest.faces(world.ground))
    + found(:crowding, jostled(world, ants))
    + found(:hungry_mouth, world.hungry_mouths())
    + found(:fretful_brood, world.beds_where(young => tending.is_fretful(young, world)))
    + found(:famine, world.starving_mouths())
    + found(:loose_seed, world.larder.seeds.map(seed => world.ground.landing(seed.column)))
}

// Where there are ants in a chamber that's too full.
fn jostled(world: World, ants: [Cell]) -> List<Cell> {
  if not digging.has_room_to_grow(world) { return [] }
  world.nest.chambers.flat_map(chamber => {
    inside = ants.filter(place => chamber.holds(place))
    brood = world.brood.count(young => chamber.holds(young.bed))
    piles = world.larder.piles.count(pile => chamber.holds(pile.place))
    if cells_per_ant * inside.size + brood + 2 * piles > chamber.size() { inside } else { [] }
  })
}

fn found(need: Need, places: [Cell]) -> List<Encounter> {
  places.map(place => Encounter { need, place })
}

// She meets the nearest need of each kind that she can sense.
pub fn notice(edit mind: Mind, here: Cell, world: World, needs: [Encounter]) {
  claim every met: Encounter {
    if mind.knows(met) {
      (old mind).knows(met) or (needs.has(met) and world.ground.can_sense(here, met.place))
    }
  }

  sensed = needs.filter(encounter => world.ground.can_sense(here, encounter.place))
  for need in Need.all {
    of_this_kind = sensed.filter(encounter => encounter.need == need)
    mind.meet(of_this_kind.min_by(encounter => grid.distance(here, encounter.place)) else continue)
  }
}
