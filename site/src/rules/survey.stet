// Where a digger marks out new work, starting from the place where she felt crowded.
import math { pi, tau }
import random { Rng }
import ./brood { Stage }
import ./climate { Climate }
import ./grid { Cell, column, distance, nearest_cell, row }
import ./nest { Chamber, Nest }
import ./routes { Trails }
import ./sand { Ground }

// New work branches off from an open cell that's no further than this from the crowded place.
const neighborhood = 12

// A crowded worker joins any digging that's this near to her crowd. The first grain of new work may
// lie a little beyond the cell that it branches from, and she has to find what she has marked out.
pub const digging_range = neighborhood + 3

const attempts = 30

// The grains to dig, in order, and the chamber that they make, if any.
pub data Plan { cells: List<Cell>, chamber: Chamber? = none }

// Widens the crowded chamber, cuts a way round it, or else tunnels out to a new one.
pub fn plan(ground: Ground, home: Nest, weather: Climate, crowded: Cell, edit rng: Rng) -> Plan? {
  site = Site(ground, home)
  if rng.chance(0.4) and widening(site, crowded) is some(wider) { return wider }
  starts = grid.around(crowded, neighborhood).filter(cell => ground.is_open(cell) and is_deep(cell))
  if rng.chance(0.25) and shortcut(site, ground, starts, edit rng) is some(cut) { return cut }

  // Each new chamber is sited as a nursery for one stage of brood.
  stage = Stage.all[rng.below(Stage.all.size)]
  var options = List<Plan>()
  for _ in 0..attempts {
    if branch(site, try rng.choice(starts), edit rng) is some(option) { options.push(option) }
  }

  options.min_by(option => unease(option, stage, weather))
}

fn unease(option: Plan, stage: Stage, weather: Climate) -> Int {
  chamber = option.chamber else panic("a branch ends in a chamber")
  brood.discomfort(stage, weather.at(chamber.middle, 0))
}

// The nest as it will be once all that's marked has been dug.
type Site { is_hollow: List<Bool>, chambers: List<Chamber> }

fn Site.new(ground: Ground, home: Nest) -> Site {
  var is_hollow = ground.grains.map(grain => grain is none)
  for cell in home.marked { is_hollow[cell] = true }
  Site { is_hollow, chambers: home.chambers }
}

// Work keeps clear of the frame, and of the surface so that there's only ever one door.
fn is_deep(cell: Cell) -> Bool {
  2 <= column(cell) < grid.width - 2 and grid.surface_row + 3 <= row(cell) < grid.height - 2
}

// Whether digging this cell would leave a wall this thick on every side.
fn Site.has_wall(self, cell: Cell, thickness: Int) -> Bool {
  is_deep(cell) and grid.around(cell, thickness).all(near => not @is_hollow[near])
}

fn Site.is_under_a_floor(self, cell: Cell) -> Bool {
  @chambers.any(chamber => {
    is_just_below = row(cell) == row(chamber.middle) + 1
    is_just_below and (column(cell) - column(chamber.middle)).abs() < chamber.reach
  })
}

fn Site.can_dig(self, cells: [Cell]) -> Bool {
  cells.all(cell => is_deep(cell) and not @is_under_a_floor(cell))
}

fn Site.solid_part(self, cells: [Cell]) -> List<Cell> { cells.filter(cell => not @is_hollow[cell]) }

fn widening(site: Site, crowded: Cell) -> Plan? {
  narrow = try site.chambers.first_where(chamber => chamber.holds(crowded))
  wider = Chamber { ..narrow, reach: try nest.Reach.of(narrow.reach + 1) }
  cells = site.solid_part(wider.cells())
  walls = cells.flat_map(cell => grid.around(cell, 2))
  meets_another = site.chambers.any(other => other != narrow and walls.any(at => other.holds(at)))
  has_a_hole = wider.floor().any(cell => site.is_hollow[nearest_cell(column(cell), row(cell) + 1)])
  if meets_another or has_a_hole or not site.can_dig(cells) { return none }
  Plan { cells, chamber: wider }
}

// A tunnel that heads down or sideways from `start`, and comes into a new chamber at one end.
fn branch(site: Site, start: Cell, edit rng: Rng) -> Plan? {
  (right, down) = (rng.between(-9, 9), rng.between(-1, 10))
  mouth = try grid.shifted(start, right, down)
  reach = rng.between(3, 5)
  chamber = Chamber {
    middle: try grid.shifted(mouth, if right < 0 { -reach } else { reach }, 0),
    reach,
  }

  if not chamber.cells().all(cell => site.has_wall(cell, 3)) { return none }

  tunnel = site.solid_part(winding_line(start, mouth, edit rng)).filter(at => not chamber.holds(at))
  if not site.can_dig(tunnel) or not keeps_clear(site, tunnel, [start]) { return none }
  Plan { cells: tunnel + chamber.cells().sorted_by(cell => distance(cell, mouth)), chamber }
}

// A tunnel between two places that are close through the sand, but a long walk apart.
fn shortcut(site: Site, ground: Ground, starts: [Cell], edit rng: Rng) -> Plan? {
  unworn = Trails()
  for _ in 0..attempts {
    (start, end) = (try rng.choice(starts), try rng.choice(starts))
    cells = site.solid_part(winding_line(start, end, edit rng))
    if not site.can_dig(cells) or not keeps_clear(site, cells, [start, end]) { continue }
    walk = try routes.find(ground, unworn, start, end)
    if walk.size > 2 * distance(start, end) + 16 { return Plan { cells } }
  }

  none
}

// Whether a tunnel stays away from the rest of the nest, except where it joins it.
fn keeps_clear(site: Site, tunnel: [Cell], joins: [Cell]) -> Bool {
  tunnel.all(cell => joins.any(join => distance(cell, join) <= 2) or site.has_wall(cell, 2))
}

// The cells along a gentle S from `start` to `end`, each sharing a side with the one before it.
fn winding_line(start: Cell, end: Cell, edit rng: Rng) -> List<Cell> {
  (right, down) = (F64(column(end) - column(start)), F64(row(end) - row(start)))
  (bow, twist) = (0.4 * rng.float() - 0.2, 0.2 * rng.float() - 0.1)
  samples = 4 * distance(start, end)
  var cells = List<Cell>(), here = start
  for sample in 1..=samples {
    along = F64(sample) / F64(samples)
    aside = bow * (along * pi).sin() + twist * (along * tau).sin()
    x = column(start) + rounded(right * along - down * aside)
    y = row(start) + rounded(down * along + right * aside)
    for cell in [nearest_cell(x, row(here)), nearest_cell(x, y)] {
      if not cells.has(cell) { cells.push(cell) }
    }

    here = nearest_cell(x, y)
  }

  cells
}

fn rounded(offset: F64) -> Int { offset.round().to_int_clamped(-grid.width, grid.width) }
