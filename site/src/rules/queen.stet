// When and where the queen lays.
import json { Json }
import ./brood { Young }
import ./calendar { day, hour }
import ./grid { Cell, distance }
import ./upbringing { Upbringing }
import ./world { World }

// She raises this many workers from her own body, and replaces them, so a colony never dies out.
const fewest_workers = 5
const founders_haste = 14

// What a colony needs for a royal egg.
const workers_for_a_royal = 40
const crumbs_for_a_royal = 200
const time_between_royals = 2 * day
const most_royals = 8

// What sets the queen apart from other ants. Every egg but a founder's costs her one meal.
// Nurses find her by her `scent`, which is where she was at the end of the last tick.
pub data Queen is Json {
  scent: Cell,
  meals: Int = 2,
  eggs_laid: Int = 0,
  next_egg_due: Int = 0,
  // How many ticks she has been waiting for her next meal.
  hungry_for: Int = 0,
  last_royal_egg: Int? = none,
}

pub fn Queen.is_hungry(self) -> Bool { @meals < 2 }

pub fn Queen.feed(edit self) {
  @meals += 1
  @hungry_for = 0
}

// Lays an egg beside her, if one is due and there's floor for it.
pub fn lay(edit world: World, here: Cell, workers: Int) {
  claim identical(world, World { ..old world, brood: world.brood, queen: world.queen })

  // She adds one egg to the brood, on open floor, or else leaves it as it was.
  claim if world.queen.eggs_laid == old world.queen.eggs_laid {
    identical(world.brood, old world.brood)
  } else {
    world.queen.eggs_laid == old world.queen.eggs_laid + 1
      and world.brood.last() is some(egg)
      and identical(world.brood, old world.brood + [egg])
      and egg.id == world.queen.eggs_laid
      and egg.stage == :egg
      and not egg.is_held
      and world.ground.is_open(egg.bed)
  }

  // An egg is royal just when the colony is ready for one, and that starts the wait for the next.
  spec is_ready = workers >= 40
    and old world.larder.stored() >= 200
    and (if old world.queen.last_royal_egg is some(laid) { old world.now - laid >= 48 * hour })
    and (old world.brood).count(young => young.is_royal()) + old world.winged.size < 8
  claim if world.brood.size > old world.brood.size and is_ready {
    world.brood.last()?.upbringing == Upbringing {} and world.queen.last_royal_egg == world.now
  } else {
    world.queen.last_royal_egg == old world.queen.last_royal_egg
      and world.brood[old world.brood.size..].all(egg => egg.upbringing is none)
  }

  world.queen.scent = here
  if world.now < world.queen.next_egg_due { return }
  id = world.queen.eggs_laid + 1
  if workers + world.brood.count(young => young.is_provisioned) < fewest_workers {
    bed = emptiest_beside(here, world.nest.floors(world.ground), world) else return
    world.brood.push(Young(id, bed, haste: founders_haste, is_provisioned: true))
    world.queen.next_egg_due = world.now + hour / 2
  } else {
    if world.queen.meals == 0 { return }
    bed = emptiest_beside(here, world.free_beds(), world) else return
    is_royal = can_raise_a_royal(world, workers)
    world.brood.push(Young(id, bed, haste: haste(workers), is_royal: is_royal))
    if is_royal { world.queen.last_royal_egg = world.now }
    world.queen.meals -= 1
    world.queen.next_egg_due = world.now + rest_after(id)
  }

  world.queen.eggs_laid = id
}

fn can_raise_a_royal(world: World, workers: Int) -> Bool {
  if world.queen.last_royal_egg is some(laid) and world.now - laid < time_between_royals {
    return false
  }

  workers >= workers_for_a_royal
    and world.larder.stored() >= crumbs_for_a_royal
    and world.brood.count(young => young.is_royal()) + world.winged.size < most_royals
}

table haste(workers: Int) -> Int {
  0..=9   => 4
  10..=19 => 2
  else    => 1
}

// She lays faster as she matures, so the colony goes on growing for many visits.
fn rest_after(eggs_laid: Int) -> Int { max(7 * hour - eggs_laid / 5, 4 * hour) }

fn emptiest_beside(here: Cell, beds: [Cell], world: World) -> Cell? {
  beds.filter(bed => distance(bed, here) <= 2).min_by(bed => world.brood_in(bed))
}
