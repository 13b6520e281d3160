// A nurse fetches a crumb from the granary for a hungry larva, the queen or a winged queen.
import ./body { Body }
import ./calendar { hour }
import ./foraging
import ./grid { Cell, distance }
import ./mind { Encounter }
import ./neglect
import ./work { Outcome, underway_if }
import ./world { Mouth, Promise, World }

pub fn take_turn(edit nurse: Body, edit world: World, errand: Encounter) -> Outcome {
  claim identical(world.ground, old world.ground) and nurse.grain() == old nurse.grain()
  claim world.brood.size == old world.brood.size
  claim every i, young in world.brood { young.bed == (old world.brood)[i].bed }

  // She sets off only for the granary, for what she can sense, or for the mouth that she met.
  claim if nurse.new_goal(old nurse) is some(goal) {
    (old world.larder.piles).any(pile => pile.place == goal)
      or foraging.is_best_shelf(goal, old world)
      or world.ground.can_sense(old nurse.place, goal)
      or goal == (if errand.is_queens_mouth { old world.queen.scent } else { errand.place })
  }

  // The queen may have walked on since they met, but she can be found by her scent.
  place = if errand.is_queens_mouth { world.queen.scent } else { errand.place }
  traced = Encounter { ..errand, place }
  match nurse.load {
    :nothing => fetch(edit nurse, edit world, traced)
    :crumb => serve(edit nurse, edit world, traced)
    else => panic("her load always goes with her errand")
  }
}

fn fetch(edit nurse: Body, edit world: World, errand: Encounter) -> Outcome {
  is_there = world.ground.can_sense(nurse.place, errand.place)
  if is_there and mouths_to_feed(nurse.place, errand, world).is_empty() { return :nothing_to_do }
  shelf = world.larder.piles.map(pile => pile.place).min_by(place => distance(place, nurse.place))
    else return :not_yet
  if shelf != nurse.place {
    if world.promises.any(promise => promise.mouth == errand.place) { return :not_yet }
    world.promises.push(Promise { mouth: errand.place, until: world.now + 2 * hour })
    return underway_if(nurse.head_for(shelf, world))
  }

  world.larder.take_crumb(shelf)
  nurse.load = :crumb
  nurse.head_for(errand.place, world)
  :underway
}

// If another nurse has got there first, she offers the crumb to a hungry neighbor, or else takes
// it back.
fn serve(edit nurse: Body, edit world: World, errand: Encounter) -> Outcome {
  mouths = mouths_to_feed(nurse.place, errand, world)
  mouth = mouths.min_by(hungry => distance(hungry.place, errand.place))
    else return underway_if(not foraging.put_away(edit nurse, edit world))

  if distance(mouth.place, nurse.place) > 1 {
    nurse.head_for(mouth.place, world)
    return :underway
  }

  nurse.load = :nothing
  nurse.wait(8)
  match mouth.eater {
    :queen => world.queen.feed()
    :larva(position) => world.brood[position].feed()
    :winged_queen(id) => world.winged_queen(id).last_meal = world.now
  }

  :done(:served_a_meal)
}

// The hungry whom she can sense from here. If she came for an unmet need, that's just those who
// have been kept waiting.
fn mouths_to_feed(here: Cell, errand: Encounter, world: World) -> List<Mouth> {
  world.hungry_mouths().filter(mouth => {
    is_near = world.ground.can_sense(here, mouth.place)
    is_near and (neglect.is_unmet(:hungry_mouth, mouth.hungry_for) or not errand.is_unmet)
  })
}
