// One ant, and how she spends a tick.
import json { Json }
import random { Rng }
import ./body { Body, Load }
import ./brood { Young, has_distinct_ids, holds_only, is_fairly_handled }
import ./calendar
import ./diary { Diary }
import ./digging
import ./feeding
import ./flight { Wings }
import ./foraging
import ./grid { Cell }
import ./mind { Encounter, Mind, Need, Temperament }
import ./sand { Hue }
import ./senses
import ./strolling
import ./tending
import ./work { Outcome }
import ./world { World }

pub const queen_id = 0

const grown_at = 5 * calendar.day
const elderly_at = 11 * calendar.day
const shortest_life = 16 * calendar.day

pub data Ant is Json {
  key id: Int,
  born: Int,
  body: Body,
  mind: Mind,
  diary: Diary,
  // If she's making a round of the nest, the places that she has still to look at.
  round: List<Cell> = [],
  // Only a winged queen has these.
  wings: Wings? = none,
}

pub fn Ant.new(id: Int, place: Cell, now: Int) -> Ant {
  Ant { id, born: now, body: Body(place), mind: Mind(), diary: Diary() }
}

pub fn Ant.from_cocoon(cocoon: Young, now: Int) -> Ant {
  var ant = Ant(cocoon.id, cocoon.bed, now)
  if cocoon.has_earned_wings() {
    ant.wings = cocoon.upbringing.map(upbringing => Wings { upbringing })
  }

  ant
}

pub fn Ant.is_queen(self) -> Bool { @id == queen_id }

pub fn Ant.is_winged(self) -> Bool { @wings is not none }

pub fn Ant.is_worker(self) -> Bool { not @is_queen() and not @is_winged() }

pub fn Ant.age(self, now: Int) -> Int { now - @born }

// Workers' lives differ a little, so that sisters who hatch together don't die together.
pub fn Ant.lifespan(self) -> Int { shortest_life + (@id * 37).floor_mod(97) * calendar.hour }

pub fn Ant.temperament(self, world: World) -> Temperament {
  if @is_queen() {
    return if world.has_had_workers() { :regal } else { :founding }
  }

  if @is_winged() { return :winged }
  if not @round.is_empty() { return :patrolling }
  age = @age(world.now)
  if age < grown_at { :young } else if age < elderly_at { :grown } else { :elderly }
}

// A worker always puts down her last load before she dies.
pub fn Ant.is_worn_out(self, now: Int) -> Bool {
  @is_worker() and @age(now) >= @lifespan() and @body.load == :nothing
}

pub fn Ant.takes_off(self, world: World) -> Bool {
  @wings is some(wings)
    and not world.winged_queen(@id).is_hungry(world.now)
    and flight.takes_off(wings.outing, @body.place, world)
}

// A load that had nothing to do with her errand would never be put down.
table goes_with(load: Load, need: Need?) -> Bool {
  :nothing  | _                                   => true
  :grain(_) | some(:crowding) or some(:open_face) => true
  :crumb    | some(:loose_seed) or some(:famine) or some(:hungry_mouth) => true
  :young(_) | some(:fretful_brood)                => true
  _         | _                                   => false
}

pub fn Ant.has_errand_for_load(self) -> Bool { goes_with(@body.load, @mind.errand?.need) }

pub fn Ant.take_turn(edit self, edit world: World, needs: [Encounter]) {
  proved require has_distinct_ids(world.brood) and holds_only(@body, world.brood)

  claim @id == old @id and @born == old @born
  claim @wings?.upbringing == old @wings?.upbringing

  // A winged queen takes no job, and heeds no need.
  claim if old @is_winged() { work_on never called and identical(@mind, old @mind) }

  // Her hunger is met where she really is.
  claim if @is_winged() { world.winged.get(@id)?.scent == @body.place }

  // A grain that leaves the sand is in her jaws, and one that leaves her jaws is in the sand.
  claim every hue: Hue {
    world.ground.count(hue) + Int(@body.holds(hue))
      == old world.ground.count(hue) + Int(old @body.holds(hue))
  }

  // Whatever she works on or remembers, she knew before or has just sensed for herself.
  claim every met: Encounter {
    if @mind.knows(met) {
      (old @mind).knows(met)
        or (needs.has(met) and (old world.ground).can_sense(old @body.place, met.place))
    }
  }

  claim before work_on(errand, _, _) {
    (old @mind).knows(errand)
      or (needs.has(errand) and (old world.ground).can_sense(old @body.place, errand.place))
  }

  // Brood changes only as it enters or leaves her jaws. She lifts it only where she stands, with an
  // open way to somewhere better, and lays it only in its own bed or in one that suits it better.
  claim world.brood.size == old world.brood.size
  claim every i, before in old world.brood {
    is_fairly_handled(before, world.brood[i], old @body, @body, old world)
  }

  claim holds_only(@body, world.brood)
  claim world.queen.eggs_laid == old world.queen.eggs_laid
  claim world.now == old world.now and identical(world.climate, old world.climate)

  // She never gives up an errand with her jaws full.
  claim if (old self).has_errand_for_load() { @has_errand_for_load() }

  // She never goes through sand, so wherever she takes brood can be reached. Nor can she get
  // anywhere by being buried, since no tunnel is ever filled in.
  claim if not (old world.ground).is_undug(old @body.place) {
    (old world.ground).allows_move(old @body.place, @body.place)
      and not world.ground.is_undug(@body.place)
  }

  claim every cell: Cell {
    if world.ground.is_undug(cell) { (old world.ground).is_undug(cell) }
  }

  // Any other ant, busy or not, overlooks no kind of unmet need that she can sense.
  claim every met in needs {
    if not old @is_winged()
        and met.is_unmet
        and (old world.ground).can_sense(old @body.place, met.place) {
      has_worked_on_unmet(met.need) or @mind.duties.any(duty => duty.encounter.need == met.need)
    }
  }

  // Unless she hesitates, a worker who has no errand sets to work on the first unmet need that's
  // due. That may be one that she has only just sensed.
  spec hours = Int(old world.now % calendar.hour == 0)
  spec line = old @mind.duties
  spec is_free = old @id != queen_id and old @wings is none and old @mind.errand is none
  claim if is_free and line.first_where(duty => duty.hours_off <= hours) is some(first) {
    hesitates returned true or has_worked_on_unmet(first.encounter.need)
  }

  claim every met in needs {
    if is_free
        and met.is_unmet
        and (old world.ground).can_sense(old @body.place, met.place)
        and not line.any(duty => duty.encounter.need == met.need) {
      hesitates returned true or any work_on(errand) returned _ { errand.is_unmet }
    }
  }

  // Nor does she stay idle beside a need that's as urgent as it can be, as `choose_errand` claims
  // of a worker's temperaments.
  claim if is_free {
    hesitates returned true
      or any Mind.choose_errand(_, temperament) returned _ {
        temperament is :young | :grown | :elderly | :patrolling
      }
  }

  // If she can't help it yet, it goes back in her line, where every hour brings it nearer to due.
  claim every work_on(errand) returned outcome {
    if errand.is_unmet and outcome == :not_yet {
      @mind.duties.any(duty => duty.encounter == errand)
    }
  }

  claim every earlier in line {
    old @is_winged() or has_worked_on_unmet(earlier.encounter.need) or any duty in @mind.duties {
      duty.encounter.need == earlier.encounter.need and duty.hours_off == earlier.hours_off - hours
    }
  }

  if edit @wings is some(wings) {
    is_hungry = world.winged_queen(@id).is_hungry(world.now)
    flight.take_turn(edit wings.outing, edit @body, edit world, is_hungry)
    world.winged_queen(@id).scent = @body.place
    return
  }

  @diary.pass_tick(@mind.errand?.need, world.now)
  senses.notice(edit @mind, @body.place, world, needs)
  if world.now % calendar.hour == 0 { @mind.fade() }
  if not @is_queen() and hesitates(edit world.rng) { return }
  was_idle = @mind.errand is none
  if was_idle { @mind.choose_errand(@temperament(world)) }

  // She breaks off a stroll for a new errand.
  has_new_errand = was_idle and @mind.errand is not none
  if not has_new_errand and @body.carry_on(world.ground) {
    if not @body.route.is_empty() { world.trails.tread(@body.place) }
    return
  }

  errand = @mind.errand else {
    if not @round.is_empty() { return strolling.patrol(edit @body, edit @round, world) }
    return strolling.stroll(edit @body, edit world, @temperament(world))
  }

  match work_on(errand, edit @body, edit world) {
    :underway => {}
    :done(deed) => {
      @diary.record(deed, errand.need, world.now)
      @mind.finish_errand()
    }
    :not_yet => @mind.put_off_errand()
    :nothing_to_do => @mind.drop_errand()
  }
}

// Now and then a worker stops to feel about, which keeps a file of ants from marching as one.
fn hesitates(edit rng: Rng) -> Bool { rng.below(8) == 0 }

spec fn has_worked_on_unmet(need: Need) -> Bool {
  any work_on(errand) returned _ { errand.is_unmet and errand.need == need }
}

// A job is given her body but not her mind, so it has no way to tell her of other needs.
pub fn work_on(errand: Encounter, edit worker: Body, edit world: World) -> Outcome {
  proved require has_distinct_ids(world.brood) and holds_only(worker, world.brood)

  match errand.need {
    :crowding | :open_face => digging.take_turn(edit worker, edit world, errand)
    :loose_seed | :famine => foraging.take_turn(edit worker, edit world, errand)
    :fretful_brood => tending.take_turn(edit worker, edit world, errand)
    :hungry_mouth => feeding.take_turn(edit worker, edit world, errand)
  }
}
