// The terms in which a farm and an ant state their rules. They're only for proofs, and never run.
import ./ant { Ant, work_on }
import ./body { Body }
import ./brood { Young }
import ./calendar { day, hour }
import ./climate { Climate }
import ./farm { Farm }
import ./grid { Cell, column, distance, row }
import ./mind { Encounter, Mind, Need }
import ./nest { Chamber }
import ./sand { Ground }
import ./upbringing { Upbringing }
import ./world { World }

// Whether brood may lie in `bed` after a tick. If that's a new bed, one of the ants held it there
// as the tick began, and it's more comfortable than the old one in `world`, which is as the tick
// ends.
pub spec fn is_fair_bed(young: Young, bed: Cell, ants: [Ant], world: World) -> Bool {
  bed == young.bed
    or (young.prefers(bed, world.climate, world.now) and any nurse in ants {
      nurse.body.load == :young(young.id) and nurse.body.place == bed
    })
}

// An ant goes one cell at most, unless she climbs straight up through the mound.
pub spec fn is_fair_step(from: Cell, to: Cell) -> Bool {
  distance(from, to) <= 1 or (column(to) == column(from) and row(to) < row(from) < grid.surface_row)
}

// If she has just lifted brood, she stands at its bed. Her route goes a cell at a time, through no
// undug sand, to a place that suits it better.
pub spec fn is_fair_lift(was: Body, nurse: Body, world: World) -> Bool {
  route = nurse.route
  every young in world.brood {
    if nurse.load == :young(young.id) and was.load != nurse.load {
      young.bed == nurse.place
        and young.prefers(route.last() else nurse.place, world.climate, world.now)
        and every i, step in route {
          distance(if i == 0 { nurse.place } else { route[i - 1] }, step) == 1
            and not world.ground.is_undug(step)
        }
    }
  }
}

// Any need that she has in mind, she knew before or could make out from where she stood.
pub spec fn learns_for_herself(earlier: Ant, ant: Ant, world: World) -> Bool {
  every met: Encounter {
    if ant.mind.knows(met) {
      earlier.mind.knows(met) or world.ground.is_within_sense(earlier.body.place, met.place)
    }
  }
}

pub spec fn knows_nothing(ant: Ant) -> Bool {
  every met: Encounter { not ant.mind.knows(met) }
}

// The paint is still on the ant who wore it, or else she has gone and her story is the first.
pub spec fn keeps_the_paint(wearer: Int?, farm: Farm) -> Bool {
  farm.painted == wearer
    or (farm.painted is none
      and not farm.ants.any(ant => ant.id == wearer)
      and farm.past_lives.first()?.ant.id == wearer)
}

// A story is dropped only to make room for a new one, and only once there are twelve.
pub spec fn keeps_the_stories(before: Farm, after: Farm) -> Bool {
  if after.painted == before.painted { return identical(after.past_lives, before.past_lives) }
  after.past_lives.size == min(before.past_lives.size + 1, 12)
    and every i in 1..after.past_lives.size {
      identical(after.past_lives[i], before.past_lives[i - 1])
    }
}

// Her bed suits her, whether or not she's being carried, and she isn't starving.
spec fn is_content(young: Young, climate: Climate, now: Int) -> Bool {
  (stage, bed) = (young.stage, climate.at(young.bed, now))
  10 * stage.coolest <= bed.warmth <= 10 * stage.warmest
    and stage.driest <= bed.moisture <= stage.dampest
    and not young.is_starving()
}

// Whether `later` is her upbringing with one more tick counted. Ordinary brood never gets one.
pub spec fn is_fair_count(young: Young, later: Upbringing?, climate: Climate, now: Int) -> Bool {
  so_far = young.upbringing else return later is none
  later is some(counted)
    and counted.ticks == so_far.ticks + 1
    and counted.content == so_far.content + Int(is_content(young, climate, now))
}

// She's royal, and with this tick she has been content for three quarters of her time.
pub spec fn deserves_wings(young: Young, climate: Climate, now: Int) -> Bool {
  young.upbringing is some(so_far)
    and 4 * (so_far.content + Int(is_content(young, climate, now))) >= 3 * (so_far.ticks + 1)
}

// She's above the surface and has eaten in the last two days, and it's flying weather.
pub spec fn is_fair_flight(flier: Ant, world: World) -> Bool {
  door = world.climate.at(grid.nearest_cell(grid.door_column, grid.surface_row), world.now)
  flier.is_winged()
    and row(flier.body.place) < grid.surface_row
    and world.winged.get(flier.id) is some(winged)
    and world.now - winged.last_meal < 48 * hour
    and 12 * hour <= world.now % day < 18 * hour
    and door.warmth >= 280
    and door.moisture >= 50
}

// The Nest panel counts this chamber, and the tap is within two cells of a part that has been dug.
pub spec fn is_in_reach(chamber: Chamber, tap: Cell, ground: Ground) -> Bool {
  ground.is_open(chamber.middle) and any cell: Cell {
    chamber.holds(cell) and ground.is_open(cell) and distance(cell, tap) <= 2
  }
}

// The rest are about one ant's turn. `earlier` and `world` are as it began, `later` is the ant as
// it ended, and `needs` is all that there was to sense.

spec fn can_sense(earlier: Ant, met: Encounter, world: World) -> Bool {
  world.ground.can_sense(earlier.body.place, met.place)
}

// She knew of it before, or has just sensed it for herself.
pub spec fn has_met(earlier: Ant, met: Encounter, world: World, needs: [Encounter]) -> Bool {
  earlier.mind.knows(met) or (needs.has(met) and can_sense(earlier, met, world))
}

spec fn has_worked_on_unmet(need: Need) -> Bool {
  any work_on(errand) returned _ { errand.is_unmet and errand.need == need }
}

spec fn has_in_line(ant: Ant, need: Need) -> Bool {
  ant.mind.duties.any(duty => duty.encounter.need == need)
}

// An hour is taken off her line in the turn that begins it.
spec fn hours_passed(world: World) -> Int { Int(world.now % hour == 0) }

// Busy or not, she works on each kind of unmet need that she can sense, or has it in her line.
pub spec fn overlooks_no_unmet_need(
  earlier: Ant,
  later: Ant,
  world: World,
  needs: [Encounter],
) -> Bool {
  every met in needs {
    if met.is_unmet and can_sense(earlier, met, world) {
      has_worked_on_unmet(met.need) or has_in_line(later, met.need)
    }
  }
}

// A need stays in her line until she works on its kind, and every hour brings it nearer to due.
pub spec fn keeps_her_line(earlier: Ant, later: Ant, world: World) -> Bool {
  every was in earlier.mind.duties {
    has_worked_on_unmet(was.encounter.need) or any duty in later.mind.duties {
      duty.encounter.need == was.encounter.need
        and duty.hours_off == was.hours_off - hours_passed(world)
    }
  }
}

// An unmet need that she can't help yet goes back in her line.
pub spec fn puts_back_what_she_cannot_help(later: Ant) -> Bool {
  every work_on(errand) returned outcome {
    if errand.is_unmet and outcome == :not_yet {
      later.mind.duties.any(duty => duty.encounter == errand)
    }
  }
}

// She works on the first unmet need that's due, which may be one that she has only just sensed. Nor
// does she stay idle beside a need that's as urgent as it can be, as `choose_errand` claims of a
// worker's temperaments.
pub spec fn sets_to_work(earlier: Ant, world: World, needs: [Encounter]) -> Bool {
  first_due = earlier.mind.duties.first_where(duty => duty.hours_off <= hours_passed(world))
  (if first_due is some(first) { has_worked_on_unmet(first.encounter.need) })
    and (every met in needs {
      if met.is_unmet and can_sense(earlier, met, world) and not has_in_line(earlier, met.need) {
        any work_on(errand) returned _ { errand.is_unmet }
      }
    })
    and any Mind.choose_errand(_, temperament) returned _ {
      temperament is :young | :grown | :elderly | :patrolling
    }
}
