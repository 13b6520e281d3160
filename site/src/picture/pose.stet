// An ant jumps a whole cell at each tick. Her pose glides after her, so that she seems to walk.
import math { pi, tau }
import ../rules/grid { Cell }
import ../rules/sand { Ground }
import ./pen { Point, center_of, noise }

// `heading` is an angle, where 0 faces right. `stride` is how far she has walked. `splay` runs
// from 0, where she stands on sand, to 1, where she clings to the glass with her legs spread.
pub data Pose { x: F64, y: F64, heading: F64 = 0.0, stride: F64 = 0.0, splay: F64 = 0.0 }

pub fn Pose.new(spot: Point, is_on_sand: Bool) -> Pose {
  Pose { x: spot.x, y: spot.y, splay: if is_on_sand { 0.0 } else { 1.0 } }
}

// Each ant keeps a little to her own side of a cell, so that a crowd doesn't hide behind one ant.
pub fn spot_of(id: Int, cell: Cell, ground: Ground) -> Point {
  center = center_of(cell)
  sag = if ground.has_floor(cell) { 0.32 } else { 0.6 * (noise(id, 2) - 0.5) }
  Point { x: center.x + 0.6 * (noise(id, 1) - 0.5), y: center.y + sag }
}

pub fn Pose.glide(edit self, goal: Point, is_on_sand: Bool, ticks: F64) {
  (across, down) = (goal.x - @x, goal.y - @y)
  gap = across.hypot(down)
  share = 1.0 - (-0.9 * ticks).exp()
  @x += across * share
  @y += down * share
  @stride += gap * share
  @splay += ((if is_on_sand { 0.0 } else { 1.0 }) - @splay) * share

  // On sand, she levels off as she comes to a stop.
  level = if @heading.cos() < 0.0 { pi } else { 0.0 }
  wanted = if gap > 0.15 { down.atan2(across) } else if is_on_sand { level } else { @heading }
  @heading += shortest_turn(wanted - @heading) * (1.0 - (-1.6 * ticks).exp())
}

fn shortest_turn(angle: F64) -> F64 { angle - tau * (angle / tau).round() }

test "a pose comes to rest on its goal, facing the way that it went" {
  var pose = Pose { x: 5.0, y: 5.0 }
  for _ in 0..100 { pose.glide(Point { x: 2.0, y: 9.0 }, true, 0.2) }
  expect (pose.x - 2.0).abs() < 0.01 and (pose.y - 9.0).abs() < 0.01
  expect (pose.stride - 5.0).abs() < 0.01 and pose.heading.cos() < -0.99
}
