// Everything in the box but the ants.
import json { Json }
import random { Rng }
import ./brood { Young }
import ./calendar
import ./climate { Climate }
import ./grid { Cell }
import ./larder { Larder }
import ./nest { Nest }
import ./queen { Queen }
import ./routes { Trails }
import ./sand { Ground }

const brood_per_bed = 2

// A nurse who goes to fetch food leaves her scent on the hungry, so that others needn't go too.
pub data Promise is Json { mouth: Cell, until: Int }

pub data World is Json {
  now: Int,
  ground: Ground,
  nest: Nest,
  trails: Trails,
  climate: Climate,
  rng: Rng,
  brood: List<Young> = [],
  larder: Larder = Larder(),
  queen: Queen,
  promises: List<Promise> = [],
}

pub fn World.new(seed: Int) -> World {
  var rng = random.new(seed)
  ground = Ground.poured(edit rng)
  queen = Queen { scent: ground.landing(grid.door_column) }
  World {
    now: calendar.arrival,
    ground,
    nest: Nest(),
    trails: Trails(),
    climate: Climate(),
    rng,
    queen,
  }
}

pub fn World.has_had_workers(self) -> Bool { @queen.eggs_laid > @brood.size }

// The cells of floor that have room for more brood.
pub fn World.free_beds(self) -> List<Cell> {
  @nest.floors(@ground)
    .filter(cell => @brood_in(cell) < brood_per_bed and @larder.crumbs_at(cell) == 0)
}

pub fn World.brood_in(self, bed: Cell) -> Int { @brood.count(young => young.bed == bed) }

pub fn World.hungry_mouths(self) -> List<Cell> {
  @beds_where(young => young.is_hungry()) + (if @queen.is_hungry() { [@queen.scent] } else { [] })
}

pub fn World.starving_mouths(self) -> List<Cell> {
  @beds_where(young => young.is_starving()) + (if @queen.meals == 0 { [@queen.scent] } else { [] })
}

// Where brood that passes a test is lying. That leaves out any that's being carried.
pub fn World.beds_where(self, passes: fn(Young) -> Bool) -> List<Cell> {
  @brood.filter(young => not young.is_held and passes(young)).map(young => young.bed)
}

// All that happens in a tick without any ant's help.
pub fn World.pass_time(edit self) {
  claim identical(@ground, old @ground)

  @now += 1
  @promises.retain(promise => promise.until > @now)
  for edit young in @brood { young.grow(@climate, @now) }
  if @now % (calendar.hour / 2) == 0 { @climate.seep() }
  if @now % calendar.hour == 0 {
    @climate.dry()
    @trails.fade()
  }
}
