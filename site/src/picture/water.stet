// A drop runs down the glass and soaks in, and the sand that it wets turns dark.
import browser
import ../rules/climate { Moisture }
import ./color { Color }
import ./pen { Pen, Point, line, oval, ring }

const seconds_falling = 0.25
const seconds_soaking = 0.7

// Its `age` is in seconds.
pub data Drop { target: Point, age: F64 = 0.0 }

pub fn Drop.has_soaked_in(self) -> Bool { @age >= seconds_falling + seconds_soaking }

pub fn draw_drop(pen: Pen, drop: Drop) {
  Point { x, y } = drop.target
  fallen = min(drop.age / seconds_falling, 1.0)
  soaked = max(drop.age - seconds_falling, 0.0) / seconds_soaking
  gleam = Color(0xbfe6ff, opacity: 0.8 * (1.0 - soaked)).css()
  line(pen, gleam, 0.12, [(x, y * soaked), (x, y * fallen)])
  if fallen < 1.0 {
    oval(pen, gleam, x, y * fallen, 0.5, 0.8)
  } else {
    for reach in [3.5, 6.5] { ring(pen, gleam, 0.2, drop.target, reach * soaked.sqrt()) }
  }
}

pub fn stain(moisture: Moisture) -> Color {
  Color(0x1c2a48, opacity: max(F64(moisture) - 33.0, 0.0) / 115.0)
}
