// One ant, and how she spends a tick.
import json { Json }
import random { Rng }
import ./body { Body, Load, walk_on }
import ./brood { Young, has_distinct_ids, holds_only, is_fairly_handled }
import ./calendar
import ./conduct {
  has_met, keeps_her_line, overlooks_no_unmet_need, puts_back_what_she_cannot_help, sets_to_work,
}
import ./diary { Diary }
import ./digging
import ./feeding
import ./flight { Wings }
import ./foraging
import ./grid { Cell }
import ./mind { Encounter, Mind, Need, Temperament }
import ./sand { Hue }
import ./senses
import ./strolling
import ./tending
import ./work { Outcome }
import ./world { World }

pub const queen_id = 0

const grown_at = 5 * calendar.day
const elderly_at = 11 * calendar.day
const shortest_life = 16 * calendar.day

pub data Ant is Json {
  key id: Int,
  born: Int,
  body: Body,
  mind: Mind,
  diary: Diary,
  // If she's making a round of the nest, the places that she has still to look at.
  round: List<Cell> = [],
  // Only a winged queen has these. Her hunger is in `World.winged`, and winged.stet says why.
  wings: Wings? = none,
}

pub fn Ant.new(id: Int, place: Cell, now: Int) -> Ant {
  Ant { id, born: now, body: Body(place), mind: Mind(), diary: Diary() }
}

pub fn Ant.from_cocoon(cocoon: Young, now: Int) -> Ant {
  var ant = Ant(cocoon.id, cocoon.bed, now)
  if cocoon.has_earned_wings() {
    ant.wings = cocoon.upbringing.map(upbringing => Wings { upbringing })
  }

  ant
}

pub fn Ant.is_queen(self) -> Bool { @id == queen_id }

pub fn Ant.is_winged(self) -> Bool { @wings is not none }

pub fn Ant.is_worker(self) -> Bool { not @is_queen() and not @is_winged() }

pub fn Ant.age(self, now: Int) -> Int { now - @born }

// Workers' lives differ a little, so that sisters who hatch together don't die together.
pub fn Ant.lifespan(self) -> Int { shortest_life + (@id * 37).floor_mod(97) * calendar.hour }

pub fn Ant.temperament(self, world: World) -> Temperament {
  if @is_queen() {
    return if world.has_had_workers() { :regal } else { :founding }
  }

  if @is_winged() { return :winged }
  if not @round.is_empty() { return :patrolling }
  age = @age(world.now)
  if age < grown_at { :young } else if age < elderly_at { :grown } else { :elderly }
}

// A worker always puts down her last load before she dies.
pub fn Ant.is_worn_out(self, now: Int) -> Bool {
  @is_worker() and @age(now) >= @lifespan() and @body.load == :nothing
}

pub fn Ant.takes_off(self, world: World) -> Bool {
  @wings is some(wings)
    and not world.winged_queen(@id).is_hungry(world.now)
    and flight.takes_off(wings.outing, @body.place, world)
}

// A load that had nothing to do with her errand would never be put down.
table goes_with(load: Load, need: Need?) -> Bool {
  :nothing  | _                                   => true
  :grain(_) | some(:crowding) or some(:open_face) => true
  :crumb    | some(:loose_seed) or some(:famine) or some(:hungry_mouth) => true
  :young(_) | some(:fretful_brood)                => true
  _         | _                                   => false
}

pub fn Ant.has_errand_for_load(self) -> Bool { goes_with(@body.load, @mind.errand?.need) }

pub fn Ant.take_turn(edit self, edit world: World, needs: [Encounter]) {
  proved require has_distinct_ids(world.brood) and holds_only(@body, world.brood)

  claim @id == old @id and @born == old @born
  claim @wings?.upbringing == old @wings?.upbringing
  claim world.queen.eggs_laid == old world.queen.eggs_laid
  claim world.now == old world.now and identical(world.climate, old world.climate)

  // A grain that leaves the sand is in her jaws, and one that leaves her jaws is in the sand.
  claim every hue: Hue {
    world.ground.count(hue) + Int(@body.holds(hue))
      == old world.ground.count(hue) + Int(old @body.holds(hue))
  }

  // She never goes through sand, and no tunnel is ever filled in.
  claim if not (old world.ground).is_undug(old @body.place) {
    (old world.ground).allows_move(old @body.place, @body.place)
      and not world.ground.is_undug(@body.place)
  }

  claim every cell: Cell {
    if world.ground.is_undug(cell) { (old world.ground).is_undug(cell) }
  }

  // She lifts brood only for somewhere better, and never gives up an errand with her jaws full.
  claim world.brood.size == old world.brood.size and holds_only(@body, world.brood)
  claim every i, before in old world.brood {
    is_fairly_handled(before, world.brood[i], old @body, @body, old world)
  }

  claim if (old self).has_errand_for_load() { @has_errand_for_load() }

  // A winged queen takes no job and heeds no need, and her hunger is met where she really is.
  claim if old @is_winged() { work_on never called and identical(@mind, old @mind) }
  claim if @is_winged() { world.winged.get(@id)?.scent == @body.place }

  // Any other ant goes by the needs that she has met, and neglects none that's unmet.
  claim every met: Encounter {
    if @mind.knows(met) { has_met(old self, met, old world, needs) }
  }

  claim before work_on(errand, _, _) { has_met(old self, errand, old world, needs) }
  claim old @is_winged() or overlooks_no_unmet_need(old self, self, old world, needs)
  claim old @is_winged() or keeps_her_line(old self, self, old world)
  claim puts_back_what_she_cannot_help(self)
  claim if old @is_worker() and old @mind.errand is none {
    hesitates returned true or sets_to_work(old self, old world, needs)
  }

  if edit @wings is some(wings) {
    take_winged_turn(@id, edit wings, edit @body, edit world)
  } else {
    @take_wingless_turn(edit world, needs)
  }
}

fn take_winged_turn(id: Int, edit wings: Wings, edit flier: Body, edit world: World) {
  is_hungry = world.winged_queen(id).is_hungry(world.now)
  flight.take_turn(edit wings.outing, edit flier, edit world, is_hungry)
  world.winged_queen(id).scent = flier.place
}

// The turn of a worker, or of the queen.
fn Ant.take_wingless_turn(edit self, edit world: World, needs: [Encounter]) {
  proved require has_distinct_ids(world.brood) and holds_only(@body, world.brood)

  @diary.pass_tick(@mind.errand?.need, world.now)
  senses.notice(edit @mind, @body.place, world, needs)
  if world.now % calendar.hour == 0 { @mind.fade() }
  if not @is_queen() and hesitates(edit world.rng) { return }
  was_idle = @mind.errand is none
  if was_idle { @mind.choose_errand(@temperament(world)) }

  // She breaks off a stroll for a new errand.
  has_new_errand = was_idle and @mind.errand is not none
  if not has_new_errand and walk_on(edit @body, edit world) { return }

  errand = @mind.errand else {
    if not @round.is_empty() { return strolling.patrol(edit @body, edit @round, world) }
    return strolling.stroll(edit @body, edit world, @temperament(world))
  }

  match work_on(errand, edit @body, edit world) {
    :underway => {}
    :done(deed) => {
      @diary.record(deed, errand.need, world.now)
      @mind.finish_errand()
    }
    :not_yet => @mind.put_off_errand()
    :nothing_to_do => @mind.drop_errand()
  }
}

// Now and then a worker stops to feel about, which keeps a file of ants from marching as one.
fn hesitates(edit rng: Rng) -> Bool { rng.below(8) == 0 }

// A job is given her body but not her mind, so it has no way to tell her of other needs.
pub fn work_on(errand: Encounter, edit worker: Body, edit world: World) -> Outcome {
  proved require has_distinct_ids(world.brood) and holds_only(worker, world.brood)

  match errand.need {
    :crowding | :open_face => digging.take_turn(edit worker, edit world, errand)
    :loose_seed | :famine => foraging.take_turn(edit worker, edit world, errand)
    :fretful_brood => tending.take_turn(edit worker, edit world, errand)
    :hungry_mouth => feeding.take_turn(edit worker, edit world, errand)
  }
}
