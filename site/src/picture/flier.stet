// The rules take a winged queen out of the box at once, but she's drawn flying away. That goes by
// the keeper's own time, so that it can be seen at any speed.
import ../rules/ant { Ant }
import ./pen { Point, center_of, noise, scene_top }
import ./pose { Pose }

// Her `age` is the seconds since she took off.
pub data Flier { ant: Ant, pose: Pose, is_painted: Bool, age: F64 = 0.0 }

// She gathers speed as she rises, and veers her own way, so that a swarm fans out.
pub fn Flier.fly(edit self, seconds: F64) {
  @age += seconds
  start = center_of(@ant.body.place)
  veer = 12.0 * (noise(@ant.id, 5) - 0.5) * @age + 0.6 * (4.0 * @age).sin()
  rise = (1.0 + 2.0 * noise(@ant.id, 6) + @age) * @age
  goal = Point { x: start.x + veer, y: start.y - rise }
  @pose.glide(goal, true, 8.0 * seconds)
}

pub fn Flier.is_out_of_sight(self) -> Bool { @pose.y < scene_top - 3.0 }
