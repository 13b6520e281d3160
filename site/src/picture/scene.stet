// Puts the picture together, from the wall at the back to the lamp in front.
import browser
import ../rules/ant { Ant }
import ../rules/farm { Farm }
import ../rules/world { World }
import ./ants
import ./film
import ./flier { Flier }
import ./food { SeedFall }
import ./lens { Lens, backing, tint }
import ./pen { Pen, Viewport, center_of }
import ./pose { Pose, spot_of }
import ./room
import ./sand_layer { SandLayer }
import ./trails
import ./wash { Wash }
import ./young

// A pose glides as if at least this many ticks passed in a second, so it arrives even in a pause.
const slowest_glide = 8.0

// What the picture keeps from one frame to the next. `ticks` is the time that it has shown.
pub type Scene {
  sand: SandLayer,
  wash: Wash,
  seeds: SeedFall,
  poses: Map<Int, Pose> = Map(),
  fliers: List<Flier> = [],
  ticks: F64 = 0.0,
}

pub fn Scene.new() -> Scene { Scene { sand: SandLayer(), wash: Wash(), seeds: SeedFall() } }

// Sends off a winged queen who has just left this farm.
pub fn Scene.launch(edit self, ant: Ant, farm: Farm) {
  pose = @pose_of(ant.id) else Pose(center_of(ant.body.place), true)
  @fliers.push(Flier { ant, pose, is_painted: farm.past_lives.first()?.ant.id == ant.id })
}

// Moves everything on by a frame, which took this many seconds, and this many of the farm's ticks.
pub fn Scene.animate(edit self, farm: Farm, seconds: F64, ticks: F64) {
  @seeds.advance(farm.world.larder.seeds, seconds)
  for edit flier in @fliers { flier.fly(seconds) }
  @fliers.retain(flier => not flier.is_out_of_sight())
  @ticks += ticks
  @poses = Map.of(farm.ants, ant => {
    goal = spot_of(ant.id, ant.body.place, farm.world.ground)
    is_on_sand = farm.world.ground.has_floor(ant.body.place)
    var pose = @poses.get(ant.id) else Pose(goal, is_on_sand)
    pose.glide(goal, is_on_sand, max(ticks, slowest_glide * seconds))
    (ant.id, pose)
  })
}

pub fn Scene.pose_of(self, id: Int) -> Pose? { @poses.get(id) }

pub fn Scene.draw(edit self, pen: Pen, farm: Farm, lens: Lens, viewport: Viewport) {
  world = farm.world
  scale = F64(pen.canvas.width) / viewport.width
  pen.reset()
  pen.set_transform(scale, 0, 0, scale, -viewport.left * scale, -viewport.top * scale)
  pen.line_cap = :round
  pen.line_join = :round

  @draw_sand(pen, world, lens)
  room.draw_wall_behind(pen, world.now)
  if lens == :traffic { trails.draw(pen, world) }
  room.draw_light(pen, world.climate.lamp, world.now)

  // What's in the chamber is drawn over the film, so that golden brood and red ants keep their
  // colors.
  film.draw(pen, world, lens.colors_the_nest())
  for pile in world.larder.piles { food.draw_pile(pen, pile) }
  @seeds.draw(pen, world)
  for ant in farm.ants {
    pose = @pose_of(ant.id) else continue
    ants.draw_ant(pen, ant, pose, world, @ticks, ant.id == farm.painted)
  }

  // Brood goes in front, or its nurses would hide it.
  young.draw_brood(pen, world.brood, @ticks, lens.colors_the_nest())
  room.draw_box(pen)
  room.draw_lamp(pen, world.climate.lamp)
  for flier in @fliers { ants.draw_flier(pen, flier, world) }
}

// The sand is drawn before anything else, so that its wash colors nothing but sand.
fn Scene.draw_sand(edit self, pen: Pen, world: World, lens: Lens) {
  @sand.draw(pen, world.ground)
  pen.global_composite_operation = :source_atop
  @wash.draw(pen, cell => tint(lens, cell, world))
  if lens.colors_the_nest() {
    pen.global_composite_operation = :destination_over
    @wash.draw(pen, cell => backing(lens, cell, world))
  }

  pen.global_composite_operation = :source_over
}
