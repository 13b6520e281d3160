// The terms in which a farm states its rules. They're only for proofs, and never run.
import ./ant { Ant }
import ./body { Body }
import ./brood { Young }
import ./calendar { day, hour }
import ./climate { Climate }
import ./farm { Farm }
import ./grid { Cell, column, distance, row }
import ./mind { Encounter }
import ./nest { Chamber }
import ./sand { Ground }
import ./upbringing { Upbringing }
import ./world { World }

// Whether brood may lie in `bed` after a tick. If that's a new bed, one of the ants held it there
// as the tick began, and it's more comfortable than the old one in `world`, which is as the tick
// ends.
pub spec fn is_fair_bed(young: Young, bed: Cell, ants: [Ant], world: World) -> Bool {
  bed == young.bed
    or (young.prefers(bed, world.climate, world.now) and any nurse in ants {
      nurse.body.load == :young(young.id) and nurse.body.place == bed
    })
}

// An ant goes one cell at most, unless she climbs straight up through the mound.
pub spec fn is_fair_step(from: Cell, to: Cell) -> Bool {
  distance(from, to) <= 1 or (column(to) == column(from) and row(to) < row(from) < grid.surface_row)
}

// If she has just lifted brood, she stands at its bed. Her route goes a cell at a time, through no
// undug sand, to a place that suits it better.
pub spec fn is_fair_lift(was: Body, nurse: Body, world: World) -> Bool {
  route = nurse.route
  every young in world.brood {
    if nurse.load == :young(young.id) and was.load != nurse.load {
      young.bed == nurse.place
        and young.prefers(route.last() else nurse.place, world.climate, world.now)
        and every i, step in route {
          distance(if i == 0 { nurse.place } else { route[i - 1] }, step) == 1
            and not world.ground.is_undug(step)
        }
    }
  }
}

// Any need that she has in mind, she knew before or could make out from where she stood.
pub spec fn learns_for_herself(earlier: Ant, ant: Ant, world: World) -> Bool {
  every met: Encounter {
    if ant.mind.knows(met) {
      earlier.mind.knows(met) or world.ground.is_within_sense(earlier.body.place, met.place)
    }
  }
}

pub spec fn knows_nothing(ant: Ant) -> Bool {
  every met: Encounter { not ant.mind.knows(met) }
}

// The paint is still on the ant who wore it, or else she has gone and her story is the first.
pub spec fn keeps_the_paint(wearer: Int?, farm: Farm) -> Bool {
  farm.painted == wearer
    or (farm.painted is none
      and not farm.ants.any(ant => ant.id == wearer)
      and farm.past_lives.first()?.ant.id == wearer)
}

// A story is dropped only to make room for a new one, and only once there are twelve.
pub spec fn keeps_the_stories(before: Farm, after: Farm) -> Bool {
  if after.painted == before.painted { return identical(after.past_lives, before.past_lives) }
  after.past_lives.size == min(before.past_lives.size + 1, 12)
    and every i in 1..after.past_lives.size {
      identical(after.past_lives[i], before.past_lives[i - 1])
    }
}

// Her bed suits her, whether or not she's being carried, and she isn't starving.
spec fn is_content(young: Young, climate: Climate, now: Int) -> Bool {
  (stage, bed) = (young.stage, climate.at(young.bed, now))
  10 * stage.coolest <= bed.warmth <= 10 * stage.warmest
    and stage.driest <= bed.moisture <= stage.dampest
    and not young.is_starving()
}

// Whether `later` is her upbringing with one more tick counted. Ordinary brood never gets one.
pub spec fn is_fair_count(young: Young, later: Upbringing?, climate: Climate, now: Int) -> Bool {
  so_far = young.upbringing else return later is none
  later is some(counted)
    and counted.ticks == so_far.ticks + 1
    and counted.content == so_far.content + Int(is_content(young, climate, now))
}

// She's royal, and with this tick she has been content for three quarters of her time.
pub spec fn deserves_wings(young: Young, climate: Climate, now: Int) -> Bool {
  young.upbringing is some(so_far)
    and 4 * (so_far.content + Int(is_content(young, climate, now))) >= 3 * (so_far.ticks + 1)
}

// She's above the surface and has eaten in the last two days, and it's flying weather.
pub spec fn is_fair_flight(flier: Ant, world: World) -> Bool {
  door = world.climate.at(grid.nearest_cell(grid.door_column, grid.surface_row), world.now)
  flier.is_winged()
    and row(flier.body.place) < grid.surface_row
    and world.winged.get(flier.id) is some(winged)
    and world.now - winged.last_meal < 48 * hour
    and 12 * hour <= world.now % day < 18 * hour
    and door.warmth >= 280
    and door.moisture >= 50
}

// The Nest panel counts this chamber, and the tap is within two cells of a part that has been dug.
pub spec fn is_in_reach(chamber: Chamber, tap: Cell, ground: Ground) -> Bool {
  ground.is_open(chamber.middle) and any cell: Cell {
    chamber.holds(cell) and ground.is_open(cell) and distance(cell, tap) <= 2
  }
}
