// Puts the picture together, from the wall at the back to the lamp in front.
import browser
import ../rules/farm { Farm }
import ./ants
import ./food
import ./pen { Pen, scene_left, scene_top, scene_width }
import ./pose { Pose, spot_of }
import ./room
import ./sand_layer { SandLayer }
import ./young

// What the picture keeps from one frame to the next. `ticks` is the time that it has shown.
pub type Scene { sand: SandLayer, poses: Map<Int, Pose> = Map(), ticks: F64 = 0.0 }

pub fn Scene.new() -> Scene { Scene { sand: SandLayer() } }

// Moves everything on by this many ticks, which is usually a fraction of one.
pub fn Scene.animate(edit self, farm: Farm, ticks: F64) {
  @ticks += ticks
  @poses = Map.of(farm.ants, ant => {
    goal = spot_of(ant.id, ant.body.place, farm.world.ground)
    var pose = @poses.get(ant.id) else Pose { x: goal.x, y: goal.y }
    pose.glide(goal, ticks)
    (ant.id, pose)
  })
}

pub fn Scene.draw(edit self, pen: Pen, farm: Farm) {
  world = farm.world
  scale = F64(pen.canvas.width) / scene_width
  pen.set_transform(scale, 0, 0, scale, -scene_left * scale, -scene_top * scale)
  pen.line_cap = :round
  pen.line_join = :round

  room.draw_wall(pen, world.now)
  @sand.draw(pen, world.ground)
  room.draw_light(pen, world.climate.lamp, world.now)
  food.draw_larder(pen, world)
  young.draw_brood(pen, world.brood, @ticks)
  for ant in farm.ants {
    ants.draw_ant(pen, ant, @poses.get(ant.id) else continue, world, @ticks)
  }

  room.draw_box(pen)
  room.draw_lamp(pen, world.climate.lamp)
}
