// How long each need has been waiting for somebody to see to it.
import ./calendar { hour }
import ./digging
import ./mind { Encounter, Need }
import ./tending
import ./world { World }

// Those who like a job best have this long to do it, before it becomes anybody's.
table patience(need: Need) -> Int {
  :hungry_mouth or :fretful_brood or :famine => 8 * hour
  :crowding or :open_face or :loose_seed     => 12 * hour
}

pub fn is_unmet(need: Need, ticks_waited: Int) -> Bool { ticks_waited >= patience(need) }

// Adds a tick to every wait. Seeing to a need is what ends its wait.
pub fn count_waits(edit world: World, needs: [Encounter]) {
  claim identical(world.ground, old world.ground)

  for i in 0..world.brood.size {
    is_fretful = tending.is_fretful(world.brood[i], world)
    world.brood[i].wait_for_care(is_fretful)
  }

  if world.queen.is_hungry() { world.queen.hungry_for += 1 }
  if not world.larder.seeds.is_empty() { world.larder.ungathered_for += 1 }

  wants_room = needs.any(encounter => encounter.need == :crowding) and digging.may_mark_out(world)
  if wants_room or not world.nest.marked.is_empty() { world.nest.undug_for += 1 }
}
