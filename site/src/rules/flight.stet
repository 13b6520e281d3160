// How a winged queen spends her days.
import json { Json }
import ./body { Body }
import ./grid { Cell, distance }
import ./strolling
import ./upbringing { Upbringing }
import ./world { World }

// Once she has gone down to a chamber, she stays there for as long as she's hungry.
pub type Outing = indoors | going_down
pub Outing is Json

// What sets a winged queen apart from a worker. Her upbringing is as it was when she emerged.
pub data Wings is Json { upbringing: Upbringing, outing: Outing = :indoors }

pub fn take_turn(edit outing: Outing, edit body: Body, edit world: World, is_hungry: Bool) {
  claim identical(world, World { ..old world, trails: world.trails, rng: world.rng })
  claim body.load == old body.load

  next = if is_hungry { Outing.going_down } else { next_outing(outing, body.place, world) }

  // She breaks off her walk when she changes her mind.
  if next != outing { body.wait(0) }
  outing = next
  if body.carry_on(world.ground) {
    if not body.route.is_empty() { world.trails.tread(body.place) }
    return
  }

  match outing {
    :indoors => strolling.stroll(edit body, edit world, :winged)
    :going_down => body.head_for(nearest_floor(body.place, world) else return, world)
  }
}

// What a fed queen does next.
fn next_outing(outing: Outing, here: Cell, world: World) -> Outing {
  match outing {
    :going_down if nearest_floor(here, world) == here => :indoors
    else => outing
  }
}

fn nearest_floor(here: Cell, world: World) -> Cell? {
  world.nest.floors(world.ground).min_by(floor => distance(here, floor))
}
