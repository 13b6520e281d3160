// The whole farm, and the passing of time in it.
import json { Json }
import ./ant { Ant, queen_id }
import ./calendar
import ./climate { Lamp }
import ./grid { Cell }
import ./sand { Hue }
import ./senses
import ./world { World }

pub type Farm {
  pub readonly world: World,
  pub readonly ants: List<Ant>,
  // How many grains of each color the box was filled with.
  poured: List<(Hue, Int)>,
}
  // Every grain that was poured is lying somewhere, or is in the jaws of a living ant.
  claim every (hue, grains) in @poured {
    @world.ground.count(hue) + @ants.count(ant => ant.body.holds(hue)) == grains
  }
  claim every method { @poured == old @poured }

pub Farm is Json

// A box of fresh sand, with a queen standing where she will dig.
pub fn Farm.new(seed: Int) -> Farm {
  world = World(seed)
  queen = Ant(queen_id, world.ground.landing(grid.door_column), world.now)
  Farm { poured: Hue.all.map(hue => (hue, world.ground.count(hue))), world, ants: [queen] }
}

pub fn Farm.move_lamp(edit self, lamp: Lamp) { @world.climate.lamp = lamp }

pub fn Farm.drip(edit self, cell: Cell) { @world.climate.drip(cell) }

pub fn Farm.tick(edit self) {
  @world.pass_time()
  @let_ants_act()
}

fn Farm.let_ants_act(edit self) {
  needs = senses.all_needs(@world)
  for i in 0..@ants.size { @ants[i].take_turn(edit @world, needs) }
}
