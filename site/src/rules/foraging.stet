// A forager bites a crumb off a seed outside, and carries it to the granary.
import random { Rng }
import ./body { Body }
import ./grid { Cell, column, distance }
import ./larder
import ./mind { Encounter }
import ./work { Outcome, underway_if }
import ./world { World }

pub fn take_turn(edit forager: Body, edit world: World, errand: Encounter) -> Outcome {
  claim identical(world, World { ..old world, larder: world.larder, rng: world.rng })
  claim forager.grain() == old forager.grain()

  // She sets off only for the granary, for what she can sense, or for the seed that she met. In a
  // famine she has met none, so it's left to chance.
  claim if forager.new_goal(old forager) is some(goal) {
    if old forager.load == :crumb {
      is_best_shelf(goal, old world)
    } else {
      world.ground.can_sense(old forager.place, goal)
        or (if errand.need == :famine {
          any Rng.below(_, columns) returned x { columns == grid.width and x == column(goal) }
        } else {
          column(goal) == column(errand.place)
        })
    }
  }

  match forager.load {
    :nothing => search(edit forager, edit world, errand)
    :crumb => if put_away(edit forager, edit world) { :done(:gathered_a_crumb) } else { :underway }
    else => panic("her load always goes with her errand")
  }
}

fn search(edit forager: Body, edit world: World, errand: Encounter) -> Outcome {
  if nearest_seed(world, forager.place) is some(seed) {
    if seed != forager.place { return underway_if(forager.head_for(seed, world)) }
    world.larder.bite_seed(column(seed))
    forager.load = :crumb
    forager.wait(8)
    return :underway
  }

  // If she has met hunger but seen no seed, she can only go outside and try her luck.
  if errand.need == :famine and not grid.is_underground(forager.place) {
    return if world.famished_mouths().is_empty() { :nothing_to_do } else { :not_yet }
  }

  x = if errand.need == :famine { world.rng.below(grid.width) } else { column(errand.place) }
  goal = world.ground.landing(x)
  underway_if(goal != forager.place and forager.head_for(goal, world))
}

fn nearest_seed(world: World, here: Cell) -> Cell? {
  world.larder.seeds
    .map(seed => world.ground.landing(seed.column))
    .filter(place => world.ground.can_sense(here, place))
    .min_by(place => distance(here, place))
}

// Takes the crumb that she holds toward the granary. Returns true once it's there.
pub fn put_away(edit bearer: Body, edit world: World) -> Bool {
  shelf = best_shelf(world) else return false
  if shelf != bearer.place {
    bearer.head_for(shelf, world)
    return false
  }

  world.larder.store_crumb(shelf)
  bearer.load = :nothing
  bearer.wait(2)
  true
}

pub spec fn is_best_shelf(cell: Cell, world: World) -> Bool { best_shelf(world) == cell }

// Food goes where there's room, away from the brood, and beside other food.
fn best_shelf(world: World) -> Cell? {
  newest_pile = world.larder.piles.last()?.place else grid.door
  nurseries = world.nest.chambers.filter(room => world.brood.any(young => room.holds(young.bed)))
  world.nest.floors(world.ground).min_by(cell => {
    is_full = world.larder.crumbs_at(cell) >= larder.crumbs_per_pile
    is_in_nursery = nurseries.any(room => room.holds(cell))
    (is_full, is_in_nursery, world.brood_in(cell), distance(cell, newest_pile))
  })
}
