// How a winged queen spends her days, until the afternoon when she flies.
import json { Json }
import ./body { Body, walk_on }
import ./calendar { hour, time_of_day }
import ./climate { Climate, Conditions }
import ./grid { Cell, distance, door }
import ./routes
import ./sand { Ground }
import ./strolling
import ./upbringing { Upbringing }
import ./world { World }

const noon = 12 * hour
const dusk = 18 * hour

// What the door has to reach, in degrees and in percent.
pub const coolest = 28
pub const driest = 50

// She looks at the time only on the hour, and may stroll for that long away from the door.
const time_to_spare = 2 * hour

// Going up ends with waiting at the door. Going down ends in a chamber, where she stays for as long
// as she's hungry.
pub type Outing = indoors | going_up | climbing | going_down
pub Outing is Json

// What sets a winged queen apart from a worker. Her upbringing is as it was when she emerged.
pub data Wings is Json { upbringing: Upbringing, outing: Outing = :indoors }

pub fn door_conditions(world: World) -> Conditions { world.climate.at(door, world.now) }

pub fn is_door_warm_and_damp(world: World) -> Bool {
  conditions = door_conditions(world)
  conditions.warmth >= 10 * coolest and conditions.moisture >= driest
}

fn is_flying_weather(world: World) -> Bool {
  noon <= time_of_day(world.now) < dusk and is_door_warm_and_damp(world)
}

pub fn take_turn(edit outing: Outing, edit body: Body, edit world: World, is_hungry: Bool) {
  claim identical(world, World { ..old world, trails: world.trails, rng: world.rng })
  claim body.load == old body.load

  // She learns of the weather only at the door, and that's where any climb begins.
  claim before Climate.at(_, cell) {
    cell == door and (old body.place == door or old outing == :climbing)
  }

  claim never uses Climate.moisture except [Climate.at]
  claim if outing == :climbing {
    not is_hungry and (old outing == :climbing or old body.place == door)
  }

  next = if is_hungry { Outing.going_down } else { next_outing(outing, body.place, world) }

  // She breaks off her walk when she changes her mind.
  if next != outing { body.wait(0) }
  outing = next
  if walk_on(edit body, edit world) { return }

  match outing {
    :indoors => strolling.stroll(edit body, edit world, :winged)
    :going_up => body.head_for(door, world)
    :climbing => body.head_for(summit(world.ground) else return, world)
    :going_down => body.head_for(nearest_floor(body.place, world) else return, world)
  }
}

// What a fed queen does next.
fn next_outing(outing: Outing, here: Cell, world: World) -> Outing {
  match outing {
    :indoors if is_time_to_go_up(here, world) => :going_up
    :going_up if time_of_day(world.now) >= dusk => :going_down
    :going_up if here == door and is_flying_weather(world) => :climbing
    :climbing if not is_flying_weather(world) => :going_down
    :going_down if nearest_floor(here, world) == here => :indoors
    else => outing
  }
}

// The further she is from the door, the earlier she sets off, so as to be there by noon.
fn is_time_to_go_up(here: Cell, world: World) -> Bool {
  time = time_of_day(world.now)
  if time + time_to_spare >= noon { return time < dusk }
  time % hour == 0
    and routes.find(world.ground, world.trails, here, door) is some(way)
    and time + time_to_spare + way.size >= noon
}

// The top of the mound. Of places that are as high, it's the nearest to the door.
fn summit(ground: Ground) -> Cell? {
  ground.landings()
    .filter(cell => not grid.is_underground(cell))
    .min_by(cell => (grid.row(cell), (grid.column(cell) - grid.door_column).abs()))
}

fn nearest_floor(here: Cell, world: World) -> Cell? {
  world.nest.floors(world.ground).min_by(floor => distance(here, floor))
}

// Whether a fed queen who is here takes to the air.
pub fn takes_off(outing: Outing, here: Cell, world: World) -> Bool {
  outing == :climbing and summit(world.ground) == here and is_flying_weather(world)
}
