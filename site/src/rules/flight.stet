// How a winged queen spends her days.
import json { Json }
import ./body { Body }
import ./strolling
import ./upbringing { Upbringing }
import ./world { World }

// What sets a winged queen apart from a worker. Her upbringing is as it was when she emerged.
pub data Wings is Json { upbringing: Upbringing }

pub fn take_turn(edit body: Body, edit world: World) {
  if body.carry_on(world.ground) {
    if not body.route.is_empty() { world.trails.tread(body.place) }
    return
  }

  strolling.stroll(edit body, edit world, :winged)
}
