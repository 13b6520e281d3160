// Small hand-made scenes that the tests of the rules share.
import random
import ./farm { Farm }
import ./grid { Cell }
import ./sand { Ground }

pub fn at(x: Int, y: Int) -> Cell { grid.cell_at(x, y) else panic("that's outside the box") }

// Fresh sand with just these cells dug out.
pub fn ground_without(cells: [Cell]) -> Ground {
  var rng = random.new(1)
  var ground = Ground.poured(edit rng)
  for cell in cells { _ = ground.dig(cell) }
  ground
}

// The cells of a rectangle, including both corners.
pub fn block(left: Int, top: Int, right: Int, bottom: Int) -> List<Cell> {
  var cells = List<Cell>()
  for y in top..=bottom {
    for x in left..=right { cells.push(at(x, y)) }
  }

  cells
}

pub fn run_for(edit farm: Farm, ticks: Int) {
  for _ in 0..ticks { farm.tick() }
}
