// The paths that the colony has worn, as the traffic lens shows them.
import ../rules/grid
import ../rules/routes { most_wear }
import ../rules/world { World }
import ./color { Color }
import ./lens { Band }
import ./pen { Pen, center_of, line }

// Less wear than this is just a few stray footsteps.
const faintest = 6

// These join each pair of neighboring cells once.
const onward = [(1, 0), (-1, 1), (0, 1), (1, 1)]

pub fn draw(pen: Pen, world: World) {
  for cell in 0..grid.cell_count {
    if world.trails.wear_at(cell) < faintest or not world.ground.is_open(cell) { continue }
    for (right, down) in onward {
      next = grid.shifted(cell, right, down) else continue
      wear = min(world.trails.wear_at(cell), world.trails.wear_at(next))
      if wear < faintest or not world.ground.can_step(cell, next) { continue }
      share = (F64(wear) / F64(most_wear)).sqrt()
      glow = Color(Band.quiet.color, opacity: 0.35).toward(Color(Band.busy.color), share)
      (from, to) = (center_of(cell), center_of(next))
      line(pen, glow.css(), 0.1 + 0.9 * share, [(from.x, from.y), (to.x, to.y)])
    }
  }
}
