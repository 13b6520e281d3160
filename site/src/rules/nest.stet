// The colony's chambers, the sand that diggers have marked with scent for digging out, and the
// keeper's red film.
import json { Json }
import ./conduct { is_in_reach }
import ./grid { Cell, distance, shifted }
import ./sand { Ground }

// How many cells a chamber stretches to each side of its middle.
pub const widest_reach = 6
pub type Reach = Int where 2 <= it <= widest_reach

const tallest = 4

// A tap finds a chamber that's this many cells away.
const tap_reach = 2

// A chamber has a flat floor and a lumpy dome for a roof. `middle` is the middle of the floor.
pub data Chamber is Json { middle: Cell, reach: Reach }

fn Chamber.height_at(self, offset: Int) -> Int {
  if offset.abs() > @reach { return 0 }
  across = F64(offset) / (F64(@reach) + 1.0)
  lump = 0.15 * F64(@reach - 2) * (1.0 + (F64(@middle) + 0.8 * F64(offset)).sin())
  (F64(2 + @reach / 3) * (1.0 - across * across).sqrt() + lump).round().to_int_clamped(1, tallest)
}

pub fn Chamber.holds(self, cell: Cell) -> Bool {
  up = grid.row(@middle) - grid.row(cell)
  0 <= up < tallest and up < @height_at(grid.column(cell) - grid.column(@middle))
}

pub fn Chamber.cells(self) -> List<Cell> {
  grid.around(@middle, @reach).filter(cell => @holds(cell))
}

pub fn Chamber.size(self) -> Int {
  var cells = 0
  for offset in -@reach..=@reach { cells += @height_at(offset) }
  cells
}

pub fn Chamber.floor(self) -> List<Cell> {
  List.filled_by(2 * @reach + 1, i => i - @reach).filter_map(right => shifted(@middle, right, 0))
}

pub data Nest is Json {
  chambers: List<Chamber>,
  marked: List<Cell>,
  // No more work is marked out before this tick.
  next_survey: Int = 0,
  // How many ticks there has been work to dig or mark out since anybody did some.
  undug_for: Int = 0,
  // The middle of the chamber that's under the film. Widening a chamber leaves that where it is.
  shaded: Cell? = none,
} where shaded is none or chambers.any(chamber => chamber.middle == shaded)

// The short shaft and small chamber that a queen sets out to dig.
pub fn Nest.new() -> Nest {
  (x, y) = (grid.door_column, grid.surface_row)
  bends = [(0, 0), (0, 1), (0, 2), (0, 3), (-1, 3), (-1, 4), (-1, 5)]
  shaft = bends.map(((right, down)) => grid.nearest_cell(x + right, y + down))
  first = Chamber { middle: grid.nearest_cell(x - 2, y + 7), reach: 2 }
  Nest { chambers: [first], marked: shaft + first.cells() }
}

pub fn Nest.mark(edit self, cells: [Cell]) { @marked.extend(cells) }

pub fn Nest.unmark(edit self, cell: Cell) { @marked.retain(other => other != cell) }

// Adds a chamber, in place of any narrower one that has the same middle.
pub fn Nest.add(edit self, chamber: Chamber) {
  if @chambers.find_where(other => other.middle == chamber.middle) is some(known) {
    @chambers[known] = chamber
  } else {
    @chambers.push(chamber)
  }
}

// A chamber counts once the diggers have got to the middle of its floor.
pub fn Nest.dug_chambers(self, ground: Ground) -> List<Chamber> {
  @chambers.filter(chamber => ground.is_open(chamber.middle))
}

// The nearest of those within reach of a tap. A part that's still to be dug doesn't count.
pub fn Nest.chamber_near(self, ground: Ground, tap: Cell) -> Chamber? {
  claim if result is some(found) {
    @chambers.has(found) and is_in_reach(found, tap, ground)
  } else {
    every chamber in @chambers { not is_in_reach(chamber, tap, ground) }
  }

  chambers = @dug_chambers(ground)
  cells = grid.around(tap, tap_reach).sorted_by(near => grid.squared_distance(tap, near))
  prove every cell: Cell { cells.has(cell) == (distance(cell, tap) <= 2) }
  for tried, cell in cells {
    invariant every i in 0..tried, chamber in chambers {
      not (ground.is_open(cells[i]) and chamber.holds(cells[i]))
    }

    if not ground.is_open(cell) { continue }
    if chambers.first_where(chamber => chamber.holds(cell)) is some(found) { return found }
  }

  none
}

pub fn Nest.shaded_chamber(self) -> Chamber? {
  @chambers.first_where(chamber => chamber.middle == @shaded)
}

pub fn Nest.is_shaded(self, cell: Cell) -> Bool {
  claim if @shaded is none { not result }

  @shaded_chamber() is some(chamber) and chamber.holds(cell)
}

// The cells of floor on which brood or food can be laid.
pub fn Nest.floors(self, ground: Ground) -> List<Cell> {
  @chambers.flat_map(chamber => chamber.floor()).filter(cell => ground.is_open(cell))
}

// The marked grains that a digger can get at.
pub fn Nest.faces(self, ground: Ground) -> List<Cell> {
  @marked.filter(cell => stance(ground, cell) is not none)
}

// Where an ant would stand to dig out a grain.
pub fn stance(ground: Ground, face: Cell) -> Cell? {
  for (right, down) in grid.sides {
    if shifted(face, right, down) is some(cell) and ground.is_open(cell) { return cell }
  }

  none
}
