// The food in the box: whole seeds outside, and the crumbs that foragers have brought in.
import json { Json }
import ./grid { Cell, Column }

pub const crumbs_per_seed = 6
pub const crumbs_per_pile = 48

// No more seeds are taken once the box holds this much food.
const most_crumbs = 720

// A seed has no row, since it always rides on top of the mound.
pub data Seed is Json { column: Column, crumbs: Int = crumbs_per_seed }
pub data Pile is Json { place: Cell, crumbs: Int }

pub type Larder {
  pub readonly seeds: List<Seed> = [],
  pub readonly piles: List<Pile> = [],
  // How many ticks seeds have been lying outside since anybody took a bite of one.
  pub ungathered_for: Int = 0,
}
  // A seed or a pile goes with its last crumb.
  claim every seed in @seeds { 1 <= seed.crumbs <= crumbs_per_seed }
  claim every pile in @piles { pile.crumbs >= 1 }

pub Larder is Json

pub fn Larder.new() -> Larder { Larder {} }

pub fn Larder.stored(self) -> Int { @piles.sum(pile => pile.crumbs) }

pub fn Larder.crumbs_at(self, place: Cell) -> Int {
  @piles.first_where(pile => pile.place == place)?.crumbs else 0
}

// Returns false if the box has all the food that it can take.
pub fn Larder.add_seed(edit self, column: Column) -> Bool {
  if @stored() + @seeds.sum(seed => seed.crumbs) >= most_crumbs { return false }

  @seeds.push(Seed { column: @resting_column(column) })
  true
}

// A seed rolls off a heap of others, and away from the door, which is too small for it.
fn Larder.resting_column(self, dropped: Column) -> Column {
  List
      .filled_by(grid.width, x => x)
      .filter(x => x != grid.door_column)
      .min_by(x => (x - dropped).abs() + 6 * @seeds.count(seed => seed.column == x))
    else panic("the box is wider than its door")
}

pub fn Larder.bite_seed(edit self, column: Column) {
  bitten = @seeds.find_where(seed => seed.column == column) else panic("there's no seed there")
  @seeds[bitten].crumbs -= 1
  @seeds.retain(seed => seed.crumbs > 0)
  @ungathered_for = 0
}

pub fn Larder.store_crumb(edit self, place: Cell) {
  if @piles.find_where(pile => pile.place == place) is some(begun) {
    @piles[begun].crumbs += 1
  } else {
    @piles.push(Pile { place, crumbs: 1 })
  }
}

pub fn Larder.take_crumb(edit self, place: Cell) {
  raided = @piles.find_where(pile => pile.place == place) else panic("there's no pile there")
  @piles[raided].crumbs -= 1
  @piles.retain(pile => pile.crumbs > 0)
}
