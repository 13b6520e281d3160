// Striped seeds on the sand, and golden crumbs in the granary.
import browser
import ../rules/grid
import ../rules/larder { Pile, Seed, crumbs_per_seed }
import ../rules/world { World }
import ./pen { Pen, center_of, line, noise, oval }

// Where each crumb of a pile is drawn, from the bottom up. One stands for six.
const pile_shape = [
  (0.0, 0.65), (-0.36, 0.66), (0.36, 0.64), (-0.18, 0.33), (0.2, 0.3), (0.5, 0.3), (0.0, 0.0),
  (0.36, -0.02),
]

const seconds_falling = 0.4

// The rules put a seed on the sand at once, but it's drawn falling. `landed` says how many of each
// column's seeds are down, and its fraction is how far the next has got.
pub type SeedFall { landed: List<F64> = [] }

pub fn SeedFall.new() -> SeedFall { SeedFall {} }

pub fn SeedFall.advance(edit self, seeds: [Seed], seconds: F64) {
  @landed = List.filled_by(grid.width, x => {
    present = F64(seeds.count(seed => seed.column == x))
    progress = seconds / seconds_falling * (1.0 + noise(x, 4) / 2.0)
    min((@landed.get(x) else present) + progress, present)
  })
}

pub fn SeedFall.draw(self, pen: Pen, world: World) {
  seeds = world.larder.seeds
  for i, seed in seeds {
    beneath = seeds[..i].count(other => other.column == seed.column)
    fallen = min(@landed[seed.column] - F64(beneath), 1.0)
    if fallen <= 0.0 { continue }
    rest = center_of(world.ground.landing(seed.column))
    pen.save()
    pen.translate(rest.x, (rest.y + 0.45 - 0.5 * F64(beneath)) * fallen * fallen)
    pen.rotate(1.2 * noise(seed.column, beneath) - 0.6 + 4.0 * (1.0 - fallen))
    draw_seed(pen, seed)
    pen.restore()
  }
}

// A seed shrinks as it's bitten.
fn draw_seed(pen: Pen, seed: Seed) {
  length = 0.4 + 0.5 * F64(seed.crumbs) / F64(crumbs_per_seed)
  oval(pen, "#4a2f14", 0.0, 0.0, length + 0.06, 0.46)
  oval(pen, "#e9b840", 0.0, 0.0, length, 0.4)
  for y in [-0.14, 0.12] {
    line(pen, "#8f5f1c", 0.07, [(-0.65 * length, y), (0.65 * length, y)])
  }
}

pub fn draw_pile(pen: Pen, pile: Pile) {
  shelf = center_of(pile.place)
  for i, (x, y) in pile_shape {
    if 6 * i < pile.crumbs { draw_crumb(pen, shelf.x + x, shelf.y + y, 0.23) }
  }
}

pub fn draw_crumb(pen: Pen, x: F64, y: F64, radius: F64) {
  oval(pen, "#a8761c", x, y, radius, 0.9 * radius)
  oval(pen, "#ffd84f", x - 0.03, y - 0.04, 0.8 * radius, 0.68 * radius)
}
