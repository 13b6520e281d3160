// A nurse fetches a crumb from the granary for a hungry larva, or for the queen.
import ./body { Body }
import ./calendar { hour }
import ./foraging
import ./grid { Cell, distance }
import ./mind { Encounter }
import ./work { Outcome, underway_if }
import ./world { Promise, World }

const nursery_radius = 6

pub fn take_turn(edit nurse: Body, edit world: World, errand: Encounter) -> Outcome {
  claim identical(world.ground, old world.ground) and nurse.grain() == old nurse.grain()
  claim world.brood.size == old world.brood.size
  claim every i, young in world.brood { young.bed == (old world.brood)[i].bed }

  match nurse.load {
    :nothing => fetch(edit nurse, edit world, errand.place)
    :crumb => serve(edit nurse, edit world, errand)
    else => :nothing_to_do
  }
}

fn fetch(edit nurse: Body, edit world: World, mouth: Cell) -> Outcome {
  if world.hungry_mouths().is_empty() { return :nothing_to_do }
  shelf = world.larder.piles.map(pile => pile.place).min_by(place => distance(place, nurse.place))
    else return :nothing_to_do
  if shelf != nurse.place {
    if world.promises.any(promise => promise.mouth == mouth) { return :nothing_to_do }
    world.promises.push(Promise { mouth, until: world.now + 2 * hour })
    return underway_if(nurse.head_for(shelf, world))
  }

  world.larder.take_crumb(shelf)
  nurse.load = :crumb
  nurse.wait(2)
  :underway
}

// If another nurse has got there first, she offers the crumb to a hungry neighbor, or else takes
// it back.
fn serve(edit nurse: Body, edit world: World, errand: Encounter) -> Outcome {
  nearby = world.hungry_mouths().filter(place => distance(place, errand.place) <= nursery_radius)
  mouth = nearby.min_by(place => distance(place, errand.place))
    else return underway_if(not foraging.put_away(edit nurse, edit world))

  if distance(mouth, nurse.place) > 1 {
    nurse.head_for(mouth, world)
    return :underway
  }

  nurse.load = :nothing
  nurse.wait(8)
  if world.brood.find_where(young => young.bed == mouth and young.is_hungry()) is some(larva) {
    world.brood[larva].feed()
  } else {
    world.queen.meals += 1
  }

  :done(:served_a_meal)
}
