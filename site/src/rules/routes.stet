// How ants find their way, and the trails that their feet wear.
import json { Json }
import ./grid { Cell }
import ./sand { Ground }

pub const most_wear = 1000
const wear_per_step = 3

// A step on a highway costs this much, and any other costs more.
const least_step_cost = 10

pub type Wear = Int where 0 <= it <= most_wear

// Ants prefer worn ground and wear it further, so the colony falls into habits.
pub type Trails { wear: List<Wear> } where wear.size == grid.cell_count
pub Trails is Json

pub fn Trails.new() -> Trails { Trails { wear: List.filled(grid.cell_count, 0) } }

pub fn Trails.wear_at(self, cell: Cell) -> Wear { @wear[cell] }

pub fn Trails.tread(edit self, cell: Cell) {
  @wear[cell] = min(@wear[cell] + wear_per_step, most_wear)
}

pub fn Trails.fade(edit self) {
  for cell in 0..grid.cell_count { @wear[cell] = @wear[cell] * 49 / 50 }
}

// Whether an ant at `from` can take these steps, one after another.
pub fn is_walkable(ground: Ground, from: Cell, steps: [Cell]) -> Bool {
  claim result == every i, step in steps {
    ground.can_step(if i == 0 { from } else { steps[i - 1] }, step)
  }

  for i, step in steps {
    if not ground.can_step(if i == 0 { from } else { steps[i - 1] }, step) { return false }
  }

  true
}

pub fn leads_to(ground: Ground, from: Cell, steps: [Cell], goal: Cell) -> Bool {
  is_walkable(ground, from, steps) and (steps.last() else from) == goal
}

// Returns the steps of the easiest way from `from` to `goal`, or none if there's no way.
pub fn find(ground: Ground, trails: Trails, from: Cell, goal: Cell) -> List<Cell>? {
  claim if result is some(found) { leads_to(ground, from, found, goal) }

  steps = try search(ground, trails, from, goal)
  if leads_to(ground, from, steps, goal) { steps } else { panic("the search went astray") }
}

// A cell that the search has reached, and the least that a route through it could cost.
data Lead { cell: Cell, estimate: Int }

data Visit { came_from: Cell, cost: Int }

fn is_more_promising(a: Lead, b: Lead) -> Bool { a.estimate < b.estimate }

// This is the A* search.
fn search(ground: Ground, trails: Trails, from: Cell, goal: Cell) -> List<Cell>? {
  var visits = Map<Cell, Visit>(), leads = Heap<Lead>()
  visits[from] = Visit { came_from: from, cost: 0 }
  var here = from
  while here != goal {
    cost_so_far = (visits.get(here) else panic("every lead has been visited")).cost
    for (right, down) in grid.directions {
      next = grid.shifted(here, right, down) else continue
      if not ground.can_step(here, next) { continue }
      cost = cost_so_far + step_cost(ground, trails, next, right != 0 and down != 0)
      if visits.get(next) is some(known) and known.cost <= cost { continue }
      visits[next] = Visit { came_from: here, cost }
      estimate = cost + least_step_cost * grid.distance(next, goal)
      leads.push(Lead { cell: next, estimate }, is_more_promising)
    }

    here = (try leads.pop(is_more_promising)).cell
  }

  retrace(visits, from, goal)
}

fn step_cost(ground: Ground, trails: Trails, to: Cell, is_diagonal: Bool) -> Int {
  roughness = (most_wear - trails.wear_at(to)) / 100
  climbing = if ground.has_floor(to) { 0 } else { 3 }
  least_step_cost + roughness + climbing + (if is_diagonal { 5 } else { 0 })
}

fn retrace(visits: Map<Cell, Visit>, from: Cell, goal: Cell) -> List<Cell> {
  var steps = List<Cell>(), here = goal
  while here != from {
    steps.push(here)
    here = (visits.get(here) else panic("every step has been visited")).came_from
  }

  steps.reverse()
  steps
}
