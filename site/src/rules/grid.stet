// The space between the two panes is one grain thick, so it's a flat grid of cells.

pub const width = 84
pub const height = 54
pub const cell_count = width * height

// The top row of the sand as it was poured. The rows above it start out as air.
pub const surface_row = 14

// The nest has one entrance, in this column.
pub const door_column = 42

// Cells are numbered along each row, from the top left.
pub type Cell = Int where 0 <= it < cell_count
pub type Column = Int where 0 <= it < width
pub type Row = Int where 0 <= it < height

// The door is the top cell of the shaft.
pub const door: Cell = surface_row * width + door_column

pub const sides: List<(Int, Int)> = [(0, 1), (-1, 0), (1, 0), (0, -1)]
pub const directions: List<(Int, Int)> = sides + [(-1, 1), (1, 1), (-1, -1), (1, -1)]

pub fn column(cell: Cell) -> Column { cell % width }

pub fn row(cell: Cell) -> Row { cell / width }

// Returns none outside the box.
pub fn cell_at(x: Int, y: Int) -> Cell? {
  if 0 <= x < width and 0 <= y < height { y * width + x } else { none }
}

pub fn nearest_cell(x: Int, y: Int) -> Cell {
  y.clamp(0, height - 1) * width + x.clamp(0, width - 1)
}

pub fn shifted(cell: Cell, right: Int, down: Int) -> Cell? {
  cell_at(column(cell) + right, row(cell) + down)
}

// How many steps apart two cells would be with nothing in the way. A step may be diagonal.
pub fn distance(a: Cell, b: Cell) -> Int {
  max((column(a) - column(b)).abs(), (row(a) - row(b)).abs())
}

// The square of how far apart two cells are in a straight line.
pub fn squared_distance(a: Cell, b: Cell) -> Int {
  (across, down) = (column(a) - column(b), row(a) - row(b))
  across * across + down * down
}

pub fn is_underground(cell: Cell) -> Bool { row(cell) >= surface_row }

// The cells within `radius` steps of `center`, including itself.
pub fn around(center: Cell, radius: Int) -> List<Cell> {
  claim every cell: Cell { result.has(cell) == (distance(cell, center) <= radius) }

  var cells = List<Cell>()
  for down in -radius..=radius {
    for right in -radius..=radius {
      invariant every cell: Cell {
        cells.has(cell)
          == (distance(cell, center) <= radius
            and (row(cell), column(cell)) < (row(center) + down, column(center) + right))
      }

      if shifted(center, right, down) is some(cell) { cells.push(cell) }
    }
  }

  cells
}

expect shifted(nearest_cell(width - 1, 3), 1, 0) is none
expect distance(nearest_cell(2, 3), nearest_cell(5, 10)) == 7
expect around(0, 1) == [0, 1, width, width + 1]
