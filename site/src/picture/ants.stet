// An ant is drawn from the side, facing right, and then turned to her heading.
import browser
import math { pi }
import ../rules/ant { Ant }
import ../rules/world { World }
import ./color { Color }
import ./flier { Flier }
import ./food
import ./marker
import ./pen { Pen, line, oval }
import ./pose { Pose }
import ./sand_layer { sand_color }
import ./young { draw_young }

const outline = "#241008"

// `lift` is the angle by which any wings are raised from her back.
pub fn draw_ant(
  pen: Pen,
  ant: Ant,
  pose: Pose,
  world: World,
  ticks: F64,
  is_painted: Bool,
  lift: F64 = 0.0,
) {
  size = if ant.is_queen() { 1.7 } else if ant.is_winged() { 1.55 } else { 1.15 }
  shell = shell_color(ant, world.now)
  pen.save()
  pen.translate(pose.x, pose.y - 0.5 * (size - 1.0))
  pen.rotate(pose.heading)
  pen.scale(size, if pose.heading.cos() < 0.0 { -size } else { size })
  draw_limbs(pen, shell, pose, (ticks * 0.7 + F64(ant.id)).sin())
  draw_trunk(pen, shell, if ant.is_queen() { 1.3 } else { 1.0 })
  if ant.is_winged() { draw_wings(pen, lift) }
  if is_painted {
    oval(pen, marker.paint_color, -0.64, -0.1, 0.33, 0.23, tilt: -0.2)
  }

  draw_load(pen, ant, world, ticks)
  pen.restore()
}

pub fn draw_flier(pen: Pen, flier: Flier, world: World) {
  lift = 0.7 + 0.5 * (45.0 * flier.age).sin()
  draw_ant(pen, flier.ant, flier.pose, world, flier.age, flier.is_painted, lift: lift)
}

// A worker comes out of her cocoon pale, and darkens all her life.
fn shell_color(ant: Ant, now: Int) -> Color {
  if ant.is_queen() { return Color(0xd0602c) }
  if ant.is_winged() { return Color(0xe8921c) }
  Color(0xf6bd62).toward(Color(0xc2452a), min(F64(ant.age(now)) / F64(ant.lifespan()) * 1.3, 1.0))
}

// Her legs swing in two sets of three, and her antennae never keep still.
fn draw_limbs(pen: Pen, shell: Color, pose: Pose, twitch: F64) {
  pen.stroke_style = shell.brightened(0.9).css()
  pen.line_width = 0.085
  pen.begin_path()
  for leg in 0..6 {
    along = F64(leg % 3 - 1)
    side = if leg < 3 { 1.0 } else { 1.0 - 2.1 * pose.splay }
    phase = pose.stride * 3.2 + F64(leg) * pi
    foot = 0.08 + 0.62 * along + 0.2 * phase.sin()
    pen.move_to(0.1 + 0.14 * along, 0)
    pen.line_to(0.05 + 0.25 * along + 0.4 * foot, side * (0.1 + 0.25 * pose.splay))
    pen.line_to(foot, side * (0.55 - 0.1 * max(phase.cos(), 0.0)))
  }

  for sway in [twitch, -0.6 * twitch - 1.2] {
    pen.move_to(0.72, -0.2)
    pen.line_to(0.88, -0.52 + 0.04 * sway)
    pen.line_to(1.24, -0.34 + 0.14 * sway)
  }

  pen.stroke()
}

fn draw_trunk(pen: Pen, shell: Color, girth: F64) {
  (coat, rear) = (shell.css(), -0.2 - 0.44 * girth)
  oval(pen, outline, rear, -0.04, 0.46 * girth + 0.06, 0.3 * girth + 0.06, tilt: -0.2)
  oval(pen, outline, 0.64, -0.1, 0.33, 0.27, tilt: 0.4)
  oval(pen, shell.brightened(0.85).css(), rear, -0.04, 0.46 * girth, 0.3 * girth, tilt: -0.2)
  oval(pen, coat, 0.09, -0.07, 0.36, 0.16, tilt: -0.2)
  oval(pen, coat, 0.64, -0.1, 0.27, 0.21, tilt: 0.4)
  oval(
    pen,
    "rgb(255 240 215 / 0.5)",
    rear + 0.06,
    -0.05 - 0.16 * girth,
    0.22 * girth,
    0.055,
    tilt: -0.2,
  )
  oval(pen, outline, 0.7, -0.15, 0.055, 0.055)
}

fn draw_wings(pen: Pen, lift: F64) {
  for (angle, length) in [(0.42 + 1.3 * lift, 0.62), (0.14 + lift, 0.85)] {
    pen.save()
    pen.translate(0.2, -0.22)
    pen.rotate(angle)
    oval(pen, "rgb(225 242 255 / 0.6)", -length, 0.0, length, 0.17)
    line(pen, "rgb(70 50 40 / 0.55)", 0.04, [(0.0, 0.0), (-1.7 * length, -0.03)])
    pen.restore()
  }
}

fn draw_load(pen: Pen, ant: Ant, world: World, ticks: F64) {
  pen.translate(1.12, 0)
  match ant.body.load {
    :nothing => {}
    :grain(hue) => oval(pen, Color(sand_color(hue)).css(), 0.0, 0.0, 0.36, 0.34)
    :crumb => food.draw_crumb(pen, 0.0, 0.0, 0.3)
    :young(id) => {
      pen.translate(0.1, -0.1)
      pen.rotate(-1.1)
      draw_young(pen, world.brood.first_where(young => young.id == id) else return, ticks)
    }
  }
}
