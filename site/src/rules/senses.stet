// The needs that an ant can make out from where she stands.
import ./calendar { hour }
import ./digging
import ./grid { Cell }
import ./mind { Encounter, Mind, Need }
import ./neglect
import ./tending
import ./world { Mouth, World }

// How much of a chamber an ant likes to have to herself.
const cells_per_ant = 3

// Everywhere that there's a need just now. No ant is ever shown this list.
pub fn all_needs(world: World, ants: [Cell]) -> List<Encounter> {
  claim every met in result { is_real(met, world, ants) }

  // Nobody who has waited eight hours for a meal is left out.
  claim every young in world.brood {
    if young.is_hungry() and not young.is_held and young.hungry_for >= 8 * hour {
      lists_unmet_hunger(result, young.bed)
    }
  }

  claim if world.queen.is_hungry() and world.queen.hungry_for >= 8 * hour {
    lists_unmet_hunger(result, world.queen.scent)
  }

  claim every _, winged in world.winged {
    if world.now - winged.last_meal >= 48 * hour + 8 * hour {
      lists_unmet_hunger(result, winged.scent)
    }
  }

  digging_needs(world, ants) + nursing_needs(world) + foraging_needs(world)
}

// Whether what's at the place of a need could have it.
spec fn is_real(met: Encounter, world: World, ants: [Cell]) -> Bool {
  match met.need {
    :hungry_mouth =>
      world.has_hunger_at(met.place) and (not met.is_queens_mouth or met.place == world.queen.scent)
    :famine => world.has_hunger_at(met.place) and world.larder.piles.is_empty()
    :fretful_brood => world.brood.any(young => young.bed == met.place and not young.is_held)
    :crowding => ants.has(met.place)
    :open_face => world.nest.marked.has(met.place)
    :loose_seed => world.larder.seeds.any(seed => seed.column == grid.column(met.place))
  }
}

spec fn lists_unmet_hunger(needs: [Encounter], place: Cell) -> Bool {
  needs.any(met => met.need == :hungry_mouth and met.is_unmet and met.place == place)
}

fn digging_needs(world: World, ants: [Cell]) -> List<Encounter> {
  waited = world.nest.undug_for

  // A crowd isn't waiting for anybody while the colony is putting up with it.
  crowd_waited = if digging.may_mark_out(world) { waited } else { 0 }
  world.nest.faces(world.ground).map(face => found(:open_face, face, waited))
    + jostled(world, ants).map(place => found(:crowding, place, crowd_waited))
}

fn nursing_needs(world: World) -> List<Encounter> {
  claim every met in result { is_real(met, world, []) and met.need.job == :nursing }

  fretful = world.brood.filter(young => tending.is_fretful(young, world))
  world.hungry_mouths().map(hunger_of)
    + fretful.map(young => found(:fretful_brood, young.bed, young.fretful_for))
}

fn hunger_of(mouth: Mouth) -> Encounter {
  Encounter {
    ..found(:hungry_mouth, mouth.place, mouth.hungry_for),
    is_queens_mouth: mouth.eater == :queen,
  }
}

fn foraging_needs(world: World) -> List<Encounter> {
  claim every met in result { is_real(met, world, []) and met.need.job == :foraging }

  famished = world.famished_mouths()

  // In a famine, every seed has been wanted for as long as anybody has been hungry.
  waited = max(world.larder.ungathered_for, famished.map(mouth => mouth.hungry_for).max() else 0)
  famished.map(mouth => found(:famine, mouth.place, mouth.hungry_for))
    + world.larder.seeds.map(seed => found(:loose_seed, world.ground.landing(seed.column), waited))
}

// Where there are ants in a chamber that's too full.
fn jostled(world: World, ants: [Cell]) -> List<Cell> {
  if not digging.has_room_to_grow(world) { return [] }
  world.nest.chambers.flat_map(chamber => {
    inside = ants.filter(place => chamber.holds(place))
    brood = world.brood.count(young => chamber.holds(young.bed))
    piles = world.larder.piles.count(pile => chamber.holds(pile.place))
    if cells_per_ant * inside.size + brood + 2 * piles > chamber.size() { inside } else { [] }
  })
}

fn found(need: Need, place: Cell, ticks_waited: Int) -> Encounter {
  Encounter { need, place, is_unmet: neglect.is_unmet(need, ticks_waited) }
}

// She meets the nearest need of each kind that she can sense, but an unmet one before any other.
pub fn notice(edit mind: Mind, here: Cell, world: World, needs: [Encounter]) {
  claim every met: Encounter {
    if mind.knows(met) {
      (old mind).knows(met) or (needs.has(met) and world.ground.can_sense(here, met.place))
    }
  }

  // She overlooks no kind of unmet need that she can sense.
  claim every met in needs {
    if met.is_unmet and world.ground.can_sense(here, met.place) {
      mind.duties.any(duty => duty.encounter.need == met.need)
    }
  }

  // What was in her line is put off no longer, and what joins it is due at once.
  claim mind.errand == old mind.errand and mind.duties.size >= old mind.duties.size
  claim every i, duty in mind.duties {
    if (old mind.duties).get(i) is some(earlier) {
      duty.encounter.need == earlier.encounter.need and duty.hours_off == earlier.hours_off
    } else {
      duty.hours_off == 0
    }
  }

  sensed = needs.filter(encounter => world.ground.can_sense(here, encounter.place))
  for done, need in Need.all {
    invariant every met in sensed {
      if met.is_unmet and Int(met.need) < done {
        mind.duties.any(duty => duty.encounter.need == met.need)
      }
    }

    of_this_kind = sensed.filter(encounter => encounter.need == need)
    clearest = of_this_kind.min_by(near => (not near.is_unmet, grid.distance(here, near.place)))
    mind.meet(clearest else continue)
  }
}
