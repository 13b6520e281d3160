// The food in the box: whole seeds outside, and the crumbs that foragers have brought in.
import json { Json }
import ./grid { Cell, Column }

pub const crumbs_per_seed = 6
pub const crumbs_per_pile = 24

// No more seeds are taken once the box holds this much food.
const most_crumbs = 720

// A seed has no row, since it always rides on top of the mound.
pub data Seed is Json { column: Column, crumbs: Int = crumbs_per_seed }
pub data Pile is Json { place: Cell, crumbs: Int }

pub type Larder { pub readonly seeds: List<Seed> = [], pub readonly piles: List<Pile> = [] }
pub Larder is Json

pub fn Larder.new() -> Larder { Larder {} }

pub fn Larder.stored(self) -> Int { @piles.sum(pile => pile.crumbs) }

pub fn Larder.crumbs_at(self, place: Cell) -> Int {
  @piles.first_where(pile => pile.place == place)?.crumbs else 0
}

// Returns false if the box has all the food that it can take.
pub fn Larder.add_seed(edit self, column: Column) -> Bool {
  if @stored() + @seeds.sum(seed => seed.crumbs) >= most_crumbs { return false }

  // A seed is too big for the door, and rolls off to one side.
  @seeds.push(Seed { column: if column == grid.door_column { column + 1 } else { column } })
  true
}

pub fn Larder.bite_seed(edit self, column: Column) {
  bitten = @seeds.find_where(seed => seed.column == column) else panic("there's no seed there")
  @seeds[bitten].crumbs -= 1
  @seeds.retain(seed => seed.crumbs > 0)
}

pub fn Larder.store_crumb(edit self, place: Cell) {
  if @piles.find_where(pile => pile.place == place) is some(begun) {
    @piles[begun].crumbs += 1
  } else {
    @piles.push(Pile { place, crumbs: 1 })
  }
}

pub fn Larder.take_crumb(edit self, place: Cell) {
  raided = @piles.find_where(pile => pile.place == place) else panic("there's no pile there")
  @piles[raided].crumbs -= 1
  @piles.retain(pile => pile.crumbs > 0)
}
