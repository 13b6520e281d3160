// The wall, the wooden frame, the glass and the lamp.
import browser
import math { pi }
import ../rules/calendar
import ../rules/climate { Lamp, lowest_lamp }
import ../rules/grid
import ./color { Color }
import ./pen {
  Pen, Point, glass_height, glass_width, line, load_fade, noise, oval, polygon, scene_height,
  scene_left, scene_top, scene_width, surface,
}

const frame = 1.6

// The bulb's height when the lamp is fully raised, and how far each notch lowers it.
const highest_bulb = -5.0
const notch = 0.8

pub fn bulb_of(lamp: Lamp) -> Point {
  Point { x: F64(lamp.column) + 0.5, y: highest_bulb + notch * F64(lamp.lowering) }
}

// The nearest that the lamp can get to having its bulb at a point.
pub fn lamp_at(bulb: Point) -> Lamp {
  Lamp {
    column: bulb.x.to_int_clamped(0, grid.width - 1),
    lowering: ((bulb.y - highest_bulb) / notch).round().to_int_clamped(0, lowest_lamp),
  }
}

// This allows a margin for a finger.
pub fn is_on_lamp(lamp: Lamp, point: Point) -> Bool {
  bulb = bulb_of(lamp)
  (point.x - bulb.x).abs() < 5.0 and bulb.y - 6.0 < point.y < bulb.y + 2.5
}

// The wall goes in behind whatever has been drawn, so its layers are drawn from front to back.
pub fn draw_wall_behind(pen: Pen, now: Int) {
  pen.global_composite_operation = :destination_over

  // This is the back pane, which is dusty wherever sand has lain against it.
  load_fade(pen, surface, "rgb(66 43 36 / 0)", surface + 1.5, "rgb(66 43 36)")
  pen.fill_rect(0, surface, glass_width, glass_height - surface)
  pen.fill_style = "rgb(190 225 235 / 0.06)"
  pen.fill_rect(0, 0, glass_width, surface + 1.5)

  day = F64(calendar.daylight(now)) / 100.0
  high = Color(0x0f1226).toward(Color(0x2c4a5e), day)
  low = Color(0x1b1830).toward(Color(0x47606a), day)
  load_fade(pen, scene_top, high.css(), glass_height, low.css())
  pen.fill_rect(scene_left, scene_top, scene_width, scene_height)
  pen.global_composite_operation = :source_over
}

// The lamp's glow, and the dusk that gathers away from it.
pub fn draw_light(pen: Pen, lamp: Lamp, now: Int) {
  bulb = bulb_of(lamp)
  strength = 0.5 + F64(lamp.lowering) / 20.0
  dusk = 0.46 - F64(calendar.daylight(now)) * 0.003
  glow =
    pen.create_radial_gradient(bulb.x, surface - 4.0, 2, bulb.x, surface, 40.0 + 30.0 * strength)
  glow.add_color_stop(0, Color(0xffc46b, opacity: 0.3 * strength).css())
  glow.add_color_stop(0.45, "rgb(120 70 50 / 0.04)")
  glow.add_color_stop(1, Color(0x0b0c24, opacity: dusk).css())
  pen.fill_style = glow
  pen.fill_rect(scene_left, scene_top, scene_width, scene_height)

  bottom = surface + 4.0
  load_fade(pen, bulb.y, "rgb(255 214 140 / 0.17)", bottom, "rgb(255 214 140 / 0)")
  for spread in [13.0, 17.0, 21.0] {
    polygon(pen, [
      (bulb.x - 3.4, bulb.y),
      (bulb.x + 3.4, bulb.y),
      (bulb.x + spread, bottom),
      (bulb.x - spread, bottom),
    ])
  }
}

pub fn draw_box(pen: Pen) {
  pen.fill_style = "rgb(255 255 255 / 0.035)"
  polygon(pen, [(66.0, 0.0), (76.0, 0.0), (52.0, glass_height), (42.0, glass_height)])
  polygon(pen, [(78.0, 0.0), (80.0, 0.0), (56.0, glass_height), (54.0, glass_height)])
  line(pen, "rgb(205 240 240 / 0.4)", 0.16, [(0.0, 0.0), (glass_width, 0.0)])

  table_top = glass_height + 2.8
  load_fade(pen, table_top, "#2e1d17", scene_top + scene_height, "#1a100d")
  pen.fill_rect(scene_left, table_top, scene_width, 3)
  for left in [-frame, glass_width] {
    draw_plank(pen, left, -0.8, frame, glass_height + 1.0)
    for y in [2.0, 26.5, 51.0] { draw_screw(pen, left + frame / 2.0, y) }
  }

  draw_plank(pen, -3.0, glass_height, glass_width + 6.0, 3.0)
}

fn draw_plank(pen: Pen, left: F64, top: F64, width: F64, height: F64) {
  load_fade(pen, top, "#a8754a", top + height, "#6f4528")
  pen.begin_path()
  pen.round_rect(left, top, width, height, 0.4)
  pen.fill()
  for streak in 0..14 {
    (across, from) = (0.1 + 0.8 * noise(streak, 1), 0.02 + 0.66 * noise(streak, 2))
    ends = [from, from + 0.3].map(along => {
      if width > height {
        (left + along * width, top + across * height)
      } else {
        (left + across * width, top + along * height)
      }
    })

    line(pen, "rgb(50 25 10 / 0.2)", 0.08, ends)
  }
}

fn draw_screw(pen: Pen, x: F64, y: F64) {
  oval(pen, "#dcb86a", x, y, 0.38, 0.38)
  line(pen, "#6b4d1c", 0.1, [(x - 0.22, y + 0.14), (x + 0.22, y - 0.14)])
}

pub fn draw_lamp(pen: Pen, lamp: Lamp) {
  Point { x, y } = bulb_of(lamp)
  line(pen, "#0c0b10", 0.28, [(x, scene_top), (x, y - 3.0)])
  oval(pen, "rgb(255 226 160 / 0.25)", x, y + 0.1, 2.3, 2.1)
  oval(pen, "#fff6d8", x, y + 0.1, 1.35, 1.25)
  pen.fill_style = "#d2a955"
  pen.fill_rect(x - 0.6, y - 4.0, 1.2, 1.3)
  load_fade(pen, y - 3.0, "#e8644a", y, "#a83226")
  pen.begin_path()
  pen.ellipse(x, y, 3.7, 3.0, 0, pi, 0)
  pen.fill()
  oval(pen, "rgb(255 255 255 / 0.28)", x - 1.8, y - 1.8, 0.95, 0.28, tilt: -0.7)
  line(pen, "#ffe2a6", 0.3, [(x - 3.7, y), (x + 3.7, y)])
}
