// Everything in the box but the ants.
import json { Json }
import random { Rng }
import ./calendar
import ./climate { Climate }
import ./nest { Nest }
import ./routes { Trails }
import ./sand { Ground }

pub data World is Json {
  now: Int,
  ground: Ground,
  nest: Nest,
  trails: Trails,
  climate: Climate,
  rng: Rng,
}

pub fn World.new(seed: Int) -> World {
  var rng = random.new(seed)
  ground = Ground.poured(edit rng)
  World { now: calendar.arrival, ground, nest: Nest(), trails: Trails(), climate: Climate(), rng }
}

// All that happens in a tick without any ant's help.
pub fn World.pass_time(edit self) {
  claim identical(@ground, old @ground)

  @now += 1
  if @now % (calendar.hour / 2) == 0 { @climate.seep() }
  if @now % calendar.hour == 0 {
    @climate.dry()
    @trails.fade()
  }
}
