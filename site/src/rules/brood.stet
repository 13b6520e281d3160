// Eggs, larvae and cocoons: what suits them, how they grow, and when they may be moved.
import json { Json }
import ./body { Body }
import ./calendar
import ./climate { Climate, Conditions }
import ./grid { Cell }
import ./routes
import ./upbringing { Upbringing }
import ./world { World }

// Each stage is content between these temperatures, in degrees, and these moistures, in percent.
pub table Stage | coolest: Int | warmest: Int | driest: Int | dampest: Int | hours: Int {
  egg           | 23           | 26           | 50          | 80           | 30
  larva         | 26           | 29           | 40          | 65           | 60
  cocoon        | 29           | 33           | 20          | 42           | 36
}

pub Stage is Json

pub type Complaint = cold | hot | dry | wet

pub const meals_per_larva = 6

// Contented brood grows this much in a tick.
const full_pace = 4

// How badly these conditions suit a stage, where 0 is content. A degree counts for as much as four
// points of moisture.
pub fn discomfort(stage: Stage, conditions: Conditions) -> Int {
  claim result >= 0
  claim (result == 0)
    == (10 * stage.coolest <= conditions.warmth <= 10 * stage.warmest
      and stage.driest <= conditions.moisture <= stage.dampest)

  warmth_error(stage, conditions).abs() + moisture_error(stage, conditions).abs()
}

// The worst thing about these conditions, if anything is wrong with them.
pub fn complaint(stage: Stage, conditions: Conditions) -> Complaint? {
  claim (result is none) == (discomfort(stage, conditions) == 0)

  (warmth, moisture) = (warmth_error(stage, conditions), moisture_error(stage, conditions))
  if warmth == 0 and moisture == 0 { return none }
  if warmth.abs() >= moisture.abs() {
    return if warmth < 0 { :cold } else { :hot }
  }

  if moisture < 0 { :dry } else { :wet }
}

fn warmth_error(stage: Stage, conditions: Conditions) -> Int {
  2 * beyond(conditions.warmth, 10 * stage.coolest, 10 * stage.warmest)
}

fn moisture_error(stage: Stage, conditions: Conditions) -> Int {
  5 * beyond(conditions.moisture, stage.driest, stage.dampest)
}

// How far a value is outside a range. It's negative below the range.
fn beyond(value: Int, low: Int, high: Int) -> Int { min(value - low, 0) + max(value - high, 0) }

// One egg, larva or cocoon.
pub type Young {
  pub readonly id: Int,
  // Where it lies. While a nurse holds it, this is where she took it from.
  pub readonly bed: Cell,
  pub readonly stage: Stage = :egg,
  // How many times faster than usual it grows. A small colony hurries its brood.
  haste: Int,
  growth: Int = 0,
  meals: Int,
  // A provisioned egg has all its meals from the queen's own body, and never goes hungry.
  pub readonly is_provisioned: Bool,
  pub readonly is_held: Bool = false,
  // After a nurse has seen to it, it's quiet until this tick.
  pub quiet_until: Int = 0,
  // How many ticks it has been waiting for its next meal, and to be licked or carried.
  pub readonly hungry_for: Int = 0,
  pub readonly fretful_for: Int = 0,
  // Only royal brood has one.
  pub readonly upbringing: Upbringing? = none,
}
  // It only ever grows.
  claim @growth >= 0 and @haste >= 1
  // Nothing but `lay_down` ever gives it another bed, or takes it from a nurse's jaws.
  claim every method except [lay_down] { @bed == old @bed and @is_held == old @is_held }
  // Only the passing of time counts for or against a royal.
  claim every method except [grow] { @upbringing == old @upbringing }

pub Young is Json

pub fn Young.new(
  id: Int,
  bed: Cell,
  haste: Int = 1,
  is_provisioned: Bool = false,
  is_royal: Bool = false,
) -> Young {
  require haste >= 1

  meals = if is_provisioned { meals_per_larva } else { 0 }
  upbringing = if is_royal { Upbringing {} } else { none }
  Young { id, bed, haste, is_provisioned, meals, upbringing }
}

pub fn Young.is_royal(self) -> Bool { @upbringing is not none }

pub fn Young.has_earned_wings(self) -> Bool { @upbringing is some(so_far) and so_far.earns_wings() }

pub fn Young.discomfort_at(self, cell: Cell, climate: Climate, now: Int) -> Int {
  discomfort(@stage, climate.at(cell, now))
}

pub fn Young.prefers(self, cell: Cell, climate: Climate, now: Int) -> Bool {
  // Other claims lean on this function, so it's pinned down here. A tie is no reason to move.
  claim result
    == (discomfort(@stage, climate.at(cell, now)) < discomfort(@stage, climate.at(@bed, now)))

  @discomfort_at(cell, climate, now) < @discomfort_at(@bed, climate, now)
}

pub fn leads_somewhere_better(young: Young, from: Cell, route: [Cell], world: World) -> Bool {
  routes.is_walkable(world.ground, from, route)
    and young.prefers(route.last() else from, world.climate, world.now)
}

pub spec fn has_distinct_ids(brood: [Young]) -> Bool {
  every i, one in brood {
    every j, other in brood { i == j or one.id != other.id }
  }
}

// If she holds brood, it's one of these.
pub spec fn holds_only(nurse: Body, brood: [Young]) -> Bool {
  if nurse.load is :young(id) { brood.any(young => young.id == id) }
}

// It's the same brood, and none of it has been lifted, moved or laid down.
pub spec fn is_undisturbed(before: [Young], after: [Young]) -> Bool {
  after.size == before.size and every i, young in after {
    young.id == before[i].id and young.bed == before[i].bed and young.is_held == before[i].is_held
  }
}

// All that one ant's turn may do to one egg, larva or cocoon. `was` and `nurse` are her body before
// and after the turn, and `world` is as she found it.
pub spec fn is_fairly_handled(
  before: Young,
  after: Young,
  was: Body,
  nurse: Body,
  world: World,
) -> Bool {
  (held, holds) = (was.load == :young(before.id), nurse.load == :young(before.id))
  is_left_alone = after.bed == before.bed and after.is_held == before.is_held
  is_at_her_feet = after.bed == was.place and after.bed == nurse.place
  is_lifted = not before.is_held
    and after.is_held
    and after.bed == before.bed
    and leads_somewhere_better(before, nurse.place, nurse.route, world)
  is_laid = not after.is_held
    and (after.bed == before.bed or before.prefers(after.bed, world.climate, world.now))

  after.id == before.id
    and after.stage == before.stage
    and after.growth == before.growth
    and after.upbringing == before.upbringing
    and (if holds == held {
      is_left_alone
    } else {
      is_at_her_feet and (if holds { is_lifted } else { is_laid })
    })
}

// This is the only way to lift brood, so whoever does has to prove that she stands at its bed, with
// empty jaws and an open way to somewhere better.
pub fn pick_up(edit nurse: Body, edit world: World, position: Int) {
  require 0 <= position < world.brood.size
  spec young = (old world.brood)[position]
  proved require nurse.load == :nothing and nurse.place == young.bed and not young.is_held
  proved require leads_somewhere_better(young, nurse.place, nurse.route, world)

  world.brood[position].is_held = true
  nurse.load = :young(world.brood[position].id)
}

// This is the only way to let go of brood. It's laid where she stands, and that place is judged by
// the climate and the time of the world that it's in. Returns false if she has to keep hold of it.
pub fn put_down(edit nurse: Body, edit world: World, position: Int) -> Bool {
  require 0 <= position < world.brood.size
  proved require nurse.load == :young(world.brood[position].id)

  if not world.brood[position].lay_down(nurse.place, world.climate, world.now) { return false }
  nurse.load = :nothing
  true
}

// Lays it down, but only back in its bed or somewhere that suits it better. The lamp may have moved
// since it was picked up, so the two places are compared as they are now.
fn Young.lay_down(edit self, cell: Cell, climate: Climate, now: Int) -> Bool {
  claim result == (cell == old @bed or (old self).prefers(cell, climate, now))
  claim if result { @bed == cell and not @is_held } else { identical(self, old self) }

  // Brood that's content is never put anywhere else.
  claim if complaint(@stage, climate.at(old @bed, now)) is none { @bed == old @bed }

  if cell != @bed and not @prefers(cell, climate, now) { return false }
  @bed = cell
  @is_held = false
  true
}

fn Young.growth_needed(self) -> Int { @stage.hours * calendar.hour * full_pace }

// How much more a larva can grow on the meals that it has had.
fn Young.nourishment(self) -> Int { @meals * @growth_needed() / meals_per_larva - @growth }

// A larva begs a little before its last meal runs out.
pub fn Young.is_hungry(self) -> Bool {
  @stage == :larva and @meals < meals_per_larva and @nourishment() < 4 * calendar.hour * full_pace
}

// A starving larva doesn't die, but it has stopped growing.
pub fn Young.is_starving(self) -> Bool { @is_hungry() and @nourishment() <= 0 }

// How far it is through its stage, from 0 to 1.
pub fn Young.ripeness(self) -> F64 { min(F64(@growth) / F64(@growth_needed()), 1.0) }

pub fn Young.feed(edit self) {
  @meals += 1
  @hungry_for = 0
}

pub fn Young.wait_for_care(edit self, is_fretful: Bool) {
  if @is_hungry() { @hungry_for += 1 }
  @fretful_for = if is_fretful { @fretful_for + 1 } else { 0 }
}

pub fn Young.is_ripe(self) -> Bool { @growth >= @growth_needed() }

pub fn Young.is_ready_to_emerge(self) -> Bool { @stage == :cocoon and @is_ripe() and not @is_held }

// Grows for one tick, more slowly the worse its bed suits it.
pub fn Young.grow(edit self, climate: Climate, now: Int) {
  if @upbringing is some(so_far) {
    is_content = not @is_starving() and @discomfort_at(@bed, climate, now) == 0
    @upbringing = so_far.after_a_tick(is_content)
  }

  if @is_held or @is_starving() { return }
  @growth += @haste * pace(@discomfort_at(@bed, climate, now))
  if @is_ripe() and @stage != :cocoon {
    @stage = if @stage == :egg { :larva } else { :cocoon }
    @growth = 0
  }
}

table pace(unease: Int) -> Int {
  0        => full_pace
  1..=80   => 3
  81..=160 => 2
  else     => 1
}
