// Eggs, larvae and cocoons.
import browser
import ../rules/brood { Young }
import ./pen { Pen, center_of, line, noise, oval }

const gold = "#ffb400"
const dark_gold = "#7a4300"
const pale_gold = "#ffe27a"

// Brood that shares a bed is drawn in a stack. Royals go last, so that nothing hides them.
pub fn draw_brood(pen: Pen, nursery: [Young], ticks: F64, is_outlined: Bool) {
  brood = nursery.sorted_by(young => young.is_royal())
  for i, young in brood {
    if young.is_held { continue }
    beneath = F64(brood[..i].count(other => other.bed == young.bed and not other.is_held))
    bed = center_of(young.bed)
    pen.save()
    pen.translate(bed.x + 0.3 * beneath, bed.y + 0.55 - 0.55 * beneath)
    pen.rotate(noise(young.id, 3) - 0.5)
    if is_outlined { draw_outline(pen, young) }
    draw_young(pen, young, ticks)
    pen.restore()
  }
}

// Pale brood would be lost in a chamber that a lens has colored.
fn draw_outline(pen: Pen, young: Young) {
  (across, down) = match young.stage {
    :egg => (0.54, 0.43)
    :larva => (0.66 + 0.3 * young.ripeness(), 0.44 + 0.16 * young.ripeness())
    :cocoon => (0.92, 0.54)
  }

  oval(pen, "#241008", 0.0, 0.0, across, down)
}

pub fn draw_young(pen: Pen, young: Young, ticks: F64) {
  is_royal = young.is_royal()
  if is_royal { draw_glow(pen) }
  match young.stage {
    :egg => {
      if is_royal { oval(pen, dark_gold, 0.0, 0.0, 0.43, 0.32) }
      oval(pen, if is_royal { gold } else { "#cfe6f2" }, 0.0, 0.0, 0.36, 0.25)
      oval(pen, if is_royal { pale_gold } else { "#ffffff" }, -0.07, -0.07, 0.2, 0.11)
    }
    :larva => draw_larva(pen, young, ticks)
    :cocoon => {
      oval(pen, if is_royal { dark_gold } else { "#7d6238" }, 0.0, 0.03, 0.78, 0.4)
      oval(pen, if is_royal { gold } else { "#dcc28c" }, 0.0, 0.0, 0.72, 0.34)
      oval(pen, "#4b3720", 0.6, 0.0, 0.09, 0.12)
      line(pen, "#f6e8c4", 0.08, [(-0.4, -0.14), (0.2, -0.18)])
    }
  }
}

// Crumbs are yellow too, so royal brood also shines.
fn draw_glow(pen: Pen) {
  for radius in [0.75, 0.95, 1.15] {
    oval(pen, "rgb(255 190 20 / 0.16)", 0.0, 0.0, radius, radius)
  }
}

// A larva is a curl of plump segments. It fattens as it grows, and wriggles when it's hungry.
fn draw_larva(pen: Pen, larva: Young, ticks: F64) {
  size = 0.7 + 0.45 * larva.ripeness()
  wriggle = (if larva.is_hungry() { 0.22 } else { 0.04 }) * (ticks * 0.9 + F64(larva.id)).sin()
  (crease, skin) = if larva.is_royal() { ("#d88a00", gold) } else { ("#cdb9a2", "#fff8e8") }
  for segment in 0..5 {
    along = F64(segment - 2) / 2.0
    (x, y) = (0.42 * along * size, (0.08 - (0.22 + wriggle * along) * along * along) * size)
    radius = (0.27 - 0.05 * along - 0.05 * along * along) * size
    oval(pen, crease, x, y, radius + 0.04, radius + 0.04)
    oval(pen, skin, x, y, radius, radius)
  }
}
