// Where an ant is, where she's going, and what's in her jaws.
import json { Json }
import ./grid { Cell }
import ./routes
import ./sand { Ground, Hue }
import ./world { World }

pub type Load = nothing | grain(Hue) | crumb | young(id: Int)
pub Load is Json

pub type Body {
  pub readonly place: Cell,
  pub readonly route: List<Cell> = [],
  pub load: Load = :nothing,
  // How many ticks she'll stay still once she has come to the end of her route.
  pub pause: Int = 0,
}
  // She gets about only by walking.
  claim every method except [carry_on] { @place == old @place }

pub Body is Json

pub fn Body.new(place: Cell) -> Body { Body { place } }

pub fn Body.grain(self) -> Hue? {
  if @load is :grain(hue) { hue } else { none }
}

pub fn Body.holds(self, hue: Hue) -> Bool { @grain() == hue }

pub fn Body.follow(edit self, take steps: List<Cell>) {
  @route = steps
  @pause = 0
}

// Sets off for a cell. Returns false if there's no way there.
pub fn Body.head_for(edit self, goal: Cell, world: World) -> ignorable Bool {
  claim @load == old @load

  @follow(routes.find(world.ground, world.trails, @place, goal) else return false)
  true
}

// Where she's going, if she has set off since she was as `earlier`.
pub spec fn Body.new_goal(self, earlier: Body) -> Cell? {
  if @route == earlier.route { none } else { @route.last() }
}

pub fn Body.wait(edit self, ticks: Int) {
  @route = []
  @pause = ticks
}

// Spends a tick on walking or waiting. Returns false if she has neither left to do.
pub fn Body.carry_on(edit self, ground: Ground) -> Bool {
  claim if not ground.is_undug(old @place) { ground.allows_move(old @place, @place) }
  claim @load == old @load and (result or @place == old @place)

  if not ground.is_open(@place) {
    // A grain has been put down where she stands, so she climbs on top of it.
    @place = ground.landing(grid.column(@place))
  } else if @route.first() is some(next) {
    if ground.can_step(@place, next) { @place = @route.remove(0) } else { @route = [] }
  } else if @pause > 0 {
    @pause -= 1
  } else {
    return false
  }

  true
}

// Has her carry on, and wear the trail wherever she's passing through. Returns false if she has
// neither a walk nor a wait left.
pub fn walk_on(edit walker: Body, edit world: World) -> Bool {
  if not walker.carry_on(world.ground) { return false }
  if not walker.route.is_empty() { world.trails.tread(walker.place) }
  true
}
