// The sand in the box. Each cell holds one grain or none.
import json { Json }
import math { tau }
import random { Rng }
import ./grid { Cell, Column, column, distance, nearest_cell, row, shifted }

// The colors of sand, in the order of their layers from the top.
pub type Hue = cream | apricot | coral | plum | teal | mint | indigo
pub Hue is Json

// How many cells away an ant can make something out.
pub const sense_range = 3

pub type Ground { pub readonly grains: List<Hue?> } where grains.size == grid.cell_count
pub Ground is Json

// Fills the box to its surface row, in layers that ripple differently each time.
pub fn Ground.poured(edit rng: Rng) -> Ground {
  phases = List.filled_by(Hue.all.size, _ => rng.float() * tau)
  Ground { grains: List.filled_by(grid.cell_count, cell => poured_grain(cell, phases)) }
}

fn poured_grain(cell: Cell, phases: [F64]) -> Hue? {
  if not grid.is_underground(cell) { return none }
  (x, depth) = (F64(column(cell)), F64(row(cell) - grid.surface_row))
  thickness = F64(grid.height - grid.surface_row) / F64(Hue.all.size)
  for layer, phase in phases {
    ripple = 1.5 * (x / 9.0 + phase).sin() + 0.7 * (x / 3.7 + phase * 3.0).sin()
    if depth < thickness * F64(layer + 1) + ripple { return Hue.all[layer] }
  }

  Hue.indigo
}

pub fn Ground.count(self, hue: Hue) -> Int { @grains.count(grain => grain == hue) }

// How many cells have been dug out below the surface.
pub fn Ground.hollow_size(self) -> Int {
  @grains[grid.surface_row * grid.width..].count(grain => grain is none)
}

// How many grains have been heaped above it.
pub fn Ground.mound_size(self) -> Int {
  @grains[..grid.surface_row * grid.width].count(grain => grain is not none)
}

pub fn Ground.is_open(self, cell: Cell) -> Bool { @grains[cell] is none }

// Whether a cell is solid sand below the surface. No ant is ever there.
pub fn Ground.is_undug(self, cell: Cell) -> Bool {
  grid.is_underground(cell) and not @is_open(cell)
}

// Takes the grain out of a cell, if it has one.
pub fn Ground.dig(edit self, cell: Cell) -> Hue? {
  claim result == old @grains[cell] and @is_open(cell)
  claim every hue: Hue { @count(hue) + Int(result == hue) == old @count(hue) }

  grain = @grains[cell]
  @grains[cell] = none
  grain
}

pub fn Ground.put(edit self, cell: Cell, grain: Hue) {
  proved require @is_open(cell)
  claim @grains[cell] == grain
  claim every hue: Hue { @count(hue) == old @count(hue) + Int(grain == hue) }

  @grains[cell] = grain
}

// The cell where something that's dropped down a column comes to rest.
pub fn Ground.landing(self, x: Column) -> Cell {
  claim column(result) == x and (row(result) == 0 or @is_open(result))
  claim every cell: Cell {
    if column(cell) == x and row(cell) < row(result) { @is_open(cell) }
  }

  if not @is_open(nearest_cell(x, 0)) { return nearest_cell(x, 0) }
  var y = 0
  while y + 1 < grid.height and @is_open(nearest_cell(x, y + 1)) { y += 1 }
  nearest_cell(x, y)
}

// The landing of each column, from the left.
pub fn Ground.landings(self) -> List<Cell> { List.filled_by(grid.width, x => @landing(x)) }

// Where a drop that's let go at `tap` soaks in.
pub fn Ground.soaking_place(self, tap: Cell) -> Cell {
  // It goes straight down, if it moves at all, and never falls below the surface.
  claim column(result) == column(tap) and row(tap) <= row(result) <= max(row(tap), grid.surface_row)

  // It falls through nothing but air, until it meets sand or is in the mouth of a hole.
  claim every cell: Cell {
    if result != tap and column(cell) == column(tap) and row(cell) <= row(result) { @is_open(cell) }
  }

  claim grid.is_underground(result) or any cell: Cell {
    column(cell) == column(tap) and row(cell) <= row(result) + 1 and not @is_open(cell)
  }

  x = column(tap)
  max(tap, min(@landing(x), nearest_cell(x, grid.surface_row)))
}

pub fn Ground.has_floor(self, cell: Cell) -> Bool {
  not @is_open(shifted(cell, 0, 1) else return true)
}

// In the nest an ant can climb anywhere, but outside she keeps to the sand.
pub fn Ground.has_foothold(self, cell: Cell) -> Bool {
  @is_open(cell) and (row(cell) >= grid.surface_row - 1 or @has_floor(cell))
}

// An ant can't squeeze between two grains that touch at their corners.
pub fn Ground.can_step(self, from: Cell, to: Cell) -> Bool {
  claim if result { distance(from, to) == 1 and @is_open(to) }

  distance(from, to) == 1
    and @has_foothold(to)
    and (@is_open(nearest_cell(column(from), row(to)))
      or @is_open(nearest_cell(column(to), row(from))))
}

// Where an ant may be a tick later. If she moves, she takes one step, unless a grain has been
// tipped on her. That happens only out on the mound, and she then climbs straight up.
pub spec fn Ground.allows_move(self, from: Cell, to: Cell) -> Bool {
  is_climb = column(to) == column(from) and row(to) < row(from) < grid.surface_row
  to == from or (if @is_open(from) { @can_step(from, to) } else { is_climb })
}

// Whether an ant at `from` can make out what's at `to`, which is close and not behind sand.
pub fn Ground.can_sense(self, from: Cell, to: Cell) -> Bool {
  claim if result { distance(from, to) <= 3 }

  // Only sand that's between the two can hide it.
  spec is_in_the_open = every cell: Cell {
    if cell != to and is_between(cell, from, to) { @is_open(cell) }
  }

  claim if distance(from, to) <= 3 and is_in_the_open { result }

  distance(from, to) <= sense_range
    and @is_clear(third_of_the_way(from, to), to)
    and @is_clear(third_of_the_way(to, from), to)
}

// Whether a cell is in the rectangle that has these two at its corners.
spec fn is_between(cell: Cell, a: Cell, b: Cell) -> Bool {
  min(column(a), column(b)) <= column(cell) <= max(column(a), column(b))
    and min(row(a), row(b)) <= row(cell) <= max(row(a), row(b))
}

// This is as `can_sense`, but it ignores the mound, which may have grown since she looked.
pub spec fn Ground.is_within_sense(self, from: Cell, to: Cell) -> Bool {
  (nearer, further) = (third_of_the_way(from, to), third_of_the_way(to, from))
  distance(from, to) <= 3
    and (nearer == to or not @is_undug(nearer))
    and (further == to or not @is_undug(further))
}

// A grain doesn't hide itself.
fn Ground.is_clear(self, cell: Cell, target: Cell) -> Bool { cell == target or @is_open(cell) }

fn third_of_the_way(from: Cell, to: Cell) -> Cell {
  nearest_cell((2 * column(from) + column(to) + 1) / 3, (2 * row(from) + row(to) + 1) / 3)
}
