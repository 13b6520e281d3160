// Everything in the box but the ants.
import json { Json }
import random { Rng }
import ./brood { Young, is_undisturbed }
import ./calendar
import ./climate { Climate }
import ./conduct { is_fair_count }
import ./grid { Cell }
import ./larder { Larder }
import ./nest { Nest }
import ./queen { Queen }
import ./routes { Trails }
import ./sand { Ground }
import ./winged { WingedQueen }

const brood_per_bed = 2

// A nurse who goes to fetch food leaves her scent on the hungry, so that others needn't go too.
pub data Promise is Json { mouth: Cell, until: Int }

// A larva is known by its position in the brood.
pub type Eater = queen | larva(position: Int) | winged_queen(id: Int)

// Somebody who's hungry.
pub data Mouth { eater: Eater, place: Cell, is_starving: Bool, hungry_for: Int }

pub data World is Json {
  now: Int,
  ground: Ground,
  nest: Nest,
  trails: Trails,
  climate: Climate,
  rng: Rng,
  brood: List<Young> = [],
  larder: Larder = Larder(),
  queen: Queen,
  promises: List<Promise> = [],
  // What nurses can know of each winged queen, by her id.
  winged: Map<Int, WingedQueen> = Map(),
}

pub fn World.new(seed: Int) -> World {
  var rng = random.new(seed)
  ground = Ground.poured(edit rng)
  queen = Queen { scent: ground.landing(grid.door_column) }
  World {
    now: calendar.arrival,
    ground,
    nest: Nest(),
    trails: Trails(),
    climate: Climate(),
    rng,
    queen,
  }
}

pub fn World.has_had_workers(self) -> Bool { @queen.eggs_laid > @brood.size }

// The cells of floor that have room for more brood.
pub fn World.free_beds(self) -> List<Cell> {
  @nest.floors(@ground)
    .filter(cell => @brood_in(cell) < brood_per_bed and @larder.crumbs_at(cell) == 0)
}

pub fn World.brood_in(self, bed: Cell) -> Int { @brood.count(young => young.bed == bed) }

pub spec fn World.has_hunger_at(self, place: Cell) -> Bool {
  (@queen.is_hungry() and @queen.scent == place)
    or (any young in @brood { young.bed == place and young.is_hungry() })
    or (any _, winged in @winged { winged.scent == place and winged.is_hungry(@now) })
}

spec fn has_mouth(mouths: [Mouth], place: Cell, hungry_for: Int) -> Bool {
  any mouth in mouths { mouth.place == place and mouth.hungry_for == hungry_for }
}

// This leaves out any larva that's being carried.
pub fn World.hungry_mouths(self) -> List<Mouth> {
  claim every mouth in result { @has_hunger_at(mouth.place) }
  claim every mouth in result { mouth.eater != :queen or mouth.place == @queen.scent }
  claim every young in @brood {
    if young.is_hungry() and not young.is_held { has_mouth(result, young.bed, young.hungry_for) }
  }

  claim if @queen.is_hungry() { has_mouth(result, @queen.scent, @queen.hungry_for) }
  claim every _, winged in @winged {
    if winged.is_hungry(@now) { has_mouth(result, winged.scent, winged.hungry_for(@now)) }
  }

  // A winged queen never starves.
  claim every mouth in result { not (mouth.eater is :winged_queen(_) and mouth.is_starving) }

  var mouths = List<Mouth>()
  for larva, young in @brood {
    invariant every mouth in mouths { @has_hunger_at(mouth.place) }
    invariant every seen in @brood[..larva] {
      if seen.is_hungry() and not seen.is_held { has_mouth(mouths, seen.bed, seen.hungry_for) }
    }

    if young.is_held or not young.is_hungry() { continue }
    (is_starving, hungry_for) = (young.is_starving(), young.hungry_for)
    mouths.push(Mouth { eater: :larva(larva), place: young.bed, is_starving, hungry_for })
  }

  if @queen.is_hungry() {
    (is_starving, hungry_for) = (@queen.meals == 0, @queen.hungry_for)
    mouths.push(Mouth { eater: :queen, place: @queen.scent, is_starving, hungry_for })
  }

  for id, winged in @winged {
    if not winged.is_hungry(@now) { continue }
    (place, hungry_for) = (winged.scent, winged.hungry_for(@now))
    mouths.push(Mouth { eater: :winged_queen(id), place, is_starving: false, hungry_for })
  }

  mouths
}

pub fn World.winged_queen(self, id: Int) -> edit WingedQueen {
  @winged.get(id) else panic("the colony knows of every winged queen")
}

// Those who are starving for want of food. While any is stored, it's a nurse that they lack.
pub fn World.famished_mouths(self) -> List<Mouth> {
  if not @larder.piles.is_empty() { return [] }
  @hungry_mouths().filter(mouth => mouth.is_starving)
}

// All that happens in a tick without any ant's help.
pub fn World.pass_time(edit self) {
  claim identical(@ground, old @ground)
  claim @now == old @now + 1 and @queen == old @queen and is_undisturbed(old @brood, @brood)

  // Brood that has just reached a new stage is lying down, and is far from ready to emerge.
  claim every i, young in @brood {
    young.stage == (old @brood)[i].stage or not (young.is_held or young.is_ripe())
  }

  claim every i, young in old @brood {
    is_fair_count(young, @brood[i].upbringing, old @climate, @now)
  }

  @now += 1
  @promises.retain(promise => promise.until > @now)
  for edit young in @brood { young.grow(@climate, @now) }
  if @now % (calendar.hour / 2) == 0 { @climate.seep() }
  if @now % calendar.hour == 0 {
    @climate.dry()
    @trails.fade()
  }
}
