// The whole farm, and the passing of time in it.
import json { Json }
import ./ant { Ant, queen_id }
import ./body { Body }
import ./brood { Young, has_distinct_ids, holds_only }
import ./calendar
import ./climate { Lamp }
import ./conduct {
  deserves_wings, is_fair_bed, is_fair_count, is_fair_flight, is_fair_lift, is_fair_step,
  is_in_reach, keeps_the_paint, keeps_the_stories, knows_nothing, learns_for_herself,
}
import ./grid { Cell, Column }
import ./mind { Encounter, Mind }
import ./neglect
import ./nest { Nest }
import ./queen
import ./sand { Hue }
import ./senses
import ./strolling
import ./winged { WingedQueen }
import ./world { World }

const seeds_per_pinch = 8
const most_past_lives = 12
const time_between_rounds = 6 * calendar.hour

// A worker's story ends when she dies, and a winged queen's when she flies.
pub data Life { ant: Ant, ended: Int }
Life is Json { ended as "died" }

// What has happened in a tick that the keeper should hear of. `royals` are those who have emerged,
// with wings or without, as they were in their cocoons. `fliers` are the winged queens who took
// off.
pub data Tidings { royals: List<Young>, fliers: List<Ant> }

pub type Farm {
  pub readonly world: World,
  // The queen comes first, and then the others from the oldest to the youngest.
  pub readonly ants: List<Ant>,
  // How many grains of each color the box was filled with.
  poured: List<(Hue, Int)>,
  // The id of the ant who wears the paint.
  pub readonly painted: Int? = none,
  // The painted ants who have died or flown, with the latest first.
  pub readonly past_lives: List<Life> = [],
  // How many winged queens have flown.
  pub readonly flown: Int = 0,
}
  // Every grain that was poured is lying somewhere, or is in the jaws of a living ant.
  // allow(slow-guard): there are only seven colors.
  claim every (hue, grains) in @poured {
    @world.ground.count(hue) + @ants.count(ant => ant.body.holds(hue)) == grains
  }
  // No color is left out of the books.
  // allow(slow-guard): there are only seven colors.
  claim every hue in Hue.all { @poured.any(stock => stock.0 == hue) }
  // The queen never dies.
  claim @ants.size > 0 and @ants[0].is_queen()
  // A winged queen was content for three quarters of her time as brood, and has no job or round.
  claim every ant in @ants {
    if ant.wings is some(wings) {
      4 * wings.upbringing.content >= 3 * wings.upbringing.ticks
        and ant.id != queen_id
        and ant.mind.errand is none
        and ant.round.is_empty()
    }
  }
  // The colony knows of just the winged queens who are in the box.
  claim every ant in @ants { @world.winged.has(ant.id) == ant.is_winged() }
  // allow(slow-guard): there are eight winged queens at most.
  claim every id, _ in @world.winged { @ants.any(ant => ant.id == id) }
  // No ant or brood is inside the sand below the surface.
  claim every young in @world.brood { not @world.ground.is_undug(young.bed) }
  claim every ant in @ants { not @world.ground.is_undug(ant.body.place) }
  // Brood is known by its id, so no egg that's still to be laid may have the same one.
  // allow(slow-guard): a nest has beds for only a few hundred.
  claim has_distinct_ids(@world.brood)
  claim every young in @world.brood { young.id <= @world.queen.eggs_laid }
  // An ant keeps the id that she had as an egg, so the paint and the claims below can follow her.
  // allow(slow-guard): a colony has about a hundred ants at most.
  claim every i, ant in @ants {
    ant.id <= @world.queen.eggs_laid
      and (every j, other in @ants { i == j or other.id != ant.id })
      and (every young in @world.brood { young.id != ant.id })
  }
  // The paint is on a living worker, or on a winged queen in the box.
  claim if @painted is some(id) { id != queen_id and @ants.any(ant => ant.id == id) }
  // The count of flights starts from none.
  claim @flown >= 0
  // Whose turn it is to make a round is worked out from the time.
  claim @world.now >= 0
  // Held brood is in the jaws of just one ant, and no ant holds any other.
  // allow(slow-guard): a colony has about a hundred ants at most.
  claim every young in @world.brood {
    @ants.count(ant => ant.body.load == :young(young.id)) == Int(young.is_held)
  }
  // allow(slow-guard): the same goes here.
  claim every ant in @ants { holds_only(ant.body, @world.brood) }
  // Whatever an ant carries, she's on an errand that ends with putting it down.
  claim every ant in @ants { ant.has_errand_for_load() }
  // The books can't be balanced by changing what was poured.
  claim every method { @poured == old @poured }
  // The keeper can't touch the ants, the brood, the sand or the clock. Only a tick changes those.
  claim every pub method except [tick] {
    identical(@ants, old @ants)
      and identical(@world.brood, old @world.brood)
      and identical(@world.ground, old @world.ground)
      and @world.now == old @world.now
      and @world.queen.eggs_laid == old @world.queen.eggs_laid
      and identical(@world.winged, old @world.winged)
      and @flown == old @flown
  }
  // Nor can the keeper lose a story, or move the paint except by painting.
  claim every pub method except [tick] { identical(@past_lives, old @past_lives) }
  claim every pub method except [tick, paint] { @painted == old @painted }
  // Only the keeper moves the film, and only by shading.
  claim every method except [shade] { @world.nest.shaded == old @world.nest.shaded }

pub Farm is Json

// A box of fresh sand, with a queen standing where she will dig.
pub fn Farm.new(seed: Int) -> Farm { Farm.of(World(seed), []) }

// Puts a queen in a world with these workers and winged queens, and takes stock of its sand.
pub fn Farm.of(take world: World, daughters: [Ant]) -> Farm {
  require not world.ground.is_undug(world.queen.scent)
  require every young in world.brood { not world.ground.is_undug(young.bed) }
  require every ant in daughters { not world.ground.is_undug(ant.body.place) }
  require every ant in daughters { ant.has_errand_for_load() }
  require world.now >= 0 and world.queen.eggs_laid >= 0
  require every i, ant in daughters {
    queen_id < ant.id <= world.queen.eggs_laid
      and (every j, other in daughters { i == j or other.id != ant.id })
      and (every young in world.brood { young.id != ant.id })
  }

  require every i, young in world.brood {
    queen_id < young.id <= world.queen.eggs_laid
      and (every j, other in world.brood { i == j or other.id != young.id })
      and daughters.count(ant => ant.body.load == :young(young.id)) == Int(young.is_held)
  }

  require every ant in daughters {
    if ant.body.load is :young(id) { world.brood.any(young => young.id == id) }
  }

  require not world.winged.has(queen_id)
  require every id, _ in world.winged { daughters.any(ant => ant.id == id) }
  require every ant in daughters {
    world.winged.has(ant.id) == ant.is_winged()
      and if ant.wings is some(wings) {
        wings.upbringing.earns_wings() and ant.mind.errand is none and ant.round.is_empty()
      }
  }

  ants = [Ant(queen_id, world.queen.scent, world.now)] + daughters
  poured =
    Hue.all.map(hue => (hue, world.ground.count(hue) + ants.count(ant => ant.body.holds(hue))))
  Farm { world, ants, poured }
}

pub fn Farm.queen(self) -> read Ant { @ants[0] }

pub fn Farm.worker_count(self) -> Int { @ants.count(ant => ant.is_worker()) }

pub fn Farm.painted_ant(self) -> read Ant? { @ants.first_where(ant => ant.id == @painted) }

pub fn Farm.youngest_worker(self) -> read Ant? { @ants.last_where(ant => ant.is_worker()) }

// Moves the paint to this worker or winged queen. Returns false if none in the box has that id.
pub fn Farm.paint(edit self, id: Int) -> Bool {
  claim result == @ants.any(ant => ant.id == id and not ant.is_queen())
  claim if result { @painted == id } else { @painted == old @painted }

  if id == queen_id or not @ants.any(ant => ant.id == id) { return false }
  @painted = id
  true
}

pub fn Farm.move_lamp(edit self, lamp: Lamp) { @world.climate.lamp = lamp }

pub fn Farm.drip(edit self, cell: Cell) { @world.climate.drip(cell) }

// Moves the film to the chamber that a tap finds, or takes it off if it's there already. Returns
// false if the tap finds none.
pub fn Farm.shade(edit self, tap: Cell) -> Bool {
  // Nothing changes but the film, so no warmth or moisture does, nor who's content.
  claim identical(@world, World {
    ..old @world,
    nest: Nest { ..old @world.nest, shaded: @world.nest.shaded },
  })

  claim result == any chamber in @world.nest.chambers { is_in_reach(chamber, tap, @world.ground) }
  claim if not result { identical(self, old self) }
  claim if result {
    any chamber in @world.nest.chambers {
      is_in_reach(chamber, tap, @world.ground)
        and if old @world.nest.shaded == chamber.middle {
          @world.nest.shaded is none
        } else {
          @world.nest.shaded == chamber.middle
        }
    }
  }

  edit home = @world.nest
  chamber = home.chamber_near(@world.ground, tap) else return false
  home.shaded = if home.shaded == chamber.middle { none } else { chamber.middle }
  true
}

// Scatters a pinch of seeds around a column, and returns how many the box had room for.
pub fn Farm.scatter_seeds(edit self, around: Column) -> Int {
  for scattered in 0..seeds_per_pinch {
    column = (around + @world.rng.between(-3, 3)).clamp(0, grid.width - 1)
    if not @world.larder.add_seed(column) { return scattered }
  }

  seeds_per_pinch
}

pub fn Farm.tick(edit self) -> ignorable Tidings {
  // Brood is never lost, except as a cocoon becomes an ant, and it's moved only for its own good.
  claim every young in old @world.brood {
    (any later in @world.brood {
      later.id == young.id and is_fair_bed(young, later.bed, old @ants, @world)
    })
      or (young.stage == :cocoon and any ant in @ants {
        ant.id == young.id and is_fair_bed(young, ant.body.place, old @ants, @world)
      })
  }

  // The only new brood is the queen's next egg.
  claim every young in @world.brood {
    (old @world.brood).any(earlier => earlier.id == young.id)
      or (young.id == old @world.queen.eggs_laid + 1 and young.stage == :egg and not young.is_held)
  }

  // A royal's time counts from when she's laid, and it's contented time just when she's content.
  claim every young in @world.brood {
    if young.id > old @world.queen.eggs_laid and young.upbringing is some(fresh) {
      fresh.ticks == 0
    }
  }

  claim every young in old @world.brood, later in @world.brood {
    if later.id == young.id {
      is_fair_count(young, later.upbringing, old @world.climate, @world.now)
    }
  }

  // That alone decides who emerges with wings, and nobody gains or loses them afterward.
  claim every young in old @world.brood, ant in @ants {
    if ant.id == young.id {
      ant.is_winged() == deserves_wings(young, old @world.climate, @world.now)
    }
  }

  claim every ant in @ants, earlier in old @ants {
    if ant.id == earlier.id { ant.is_winged() == earlier.is_winged() }
  }

  // Every winged queen is still in the box, or else is counted once as flown, and nobody else is.
  claim @flown == old @flown + result.fliers.size
  claim every earlier in old @ants {
    if earlier.is_winged() {
      @ants.any(ant => ant.id == earlier.id) != result.fliers.any(flier => flier.id == earlier.id)
    }
  }

  claim every i, flier in result.fliers {
    (old @ants).any(earlier => earlier.id == flier.id and earlier.is_winged())
      and every j, other in result.fliers { i == j or other.id != flier.id }
  }

  // She leaves only by taking off from above the surface, fed, in flying weather. That's judged
  // once all have had their turns, since she may have been fed in this very tick.
  claim every flier in result.fliers {
    any Farm.let_ants_act(acted) returned _ {
      is_fair_flight(flier, acted.world) and any ant in acted.ants { identical(ant, flier) }
    }
  }

  // No id is given out twice, so no name is.
  claim @world.queen.eggs_laid >= old @world.queen.eggs_laid
  claim every ant in @ants {
    (old @ants).any(earlier => earlier.id == ant.id)
      or (old @world.brood).any(young => young.id == ant.id)
  }

  // Whoever carries brood walks with it, and set out for somewhere better.
  claim every ant in @ants, earlier in old @ants {
    if ant.id == earlier.id {
      is_fair_step(earlier.body.place, ant.body.place)
        and is_fair_lift(earlier.body, ant.body, @world)
    }
  }

  // No ant is told of a need, or hatches with one in mind.
  claim every ant in @ants, earlier in old @ants {
    if ant.id == earlier.id { learns_for_herself(earlier, ant, @world) }
  }

  claim every ant in @ants {
    (old @ants).any(earlier => earlier.id == ant.id) or knows_nothing(ant)
  }

  claim never uses Mind.meet except [Ant.take_turn]

  // What there is for her to sense is the whole list of needs, and nothing else.
  claim before Ant.take_turn(_, _, offered) {
    last senses.all_needs returned listed and offered == listed
  }

  claim before senses.all_needs(world, places) {
    last World.pass_time(passed) returned _
      and identical(world, passed)
      and places == (old @ants).map(ant => ant.body.place)
  }

  // Time passes, and each ant has one turn. Nothing else changes her mind or her body, so what a
  // turn claims about unmet needs carries over from one tick to the next.
  claim @world.now == old @world.now + 1 and Ant.take_turn.calls.size == old @ants.size
  claim before Ant.take_turn(ant, world) {
    world.now == old @world.now + 1
      and any earlier in old @ants { identical(ant, Ant { ..earlier, round: ant.round }) }
  }

  claim every earlier in old @ants {
    any Ant.take_turn(ant) returned _ { ant.id == earlier.id }
  }

  claim every Ant.take_turn(left) returned _ {
    every ant in @ants {
      if ant.id == left.id { identical(ant, left) }
    }
  }

  // The paint stays on her until she dies or flies, and then her story is the first of those that
  // are kept.
  claim keeps_the_paint(old @painted, self)
  claim keeps_the_stories(old self, self)

  // No worker dies before she's sixteen days old.
  claim every earlier in old @ants {
    earlier.is_winged()
      or @world.now - earlier.born >= 16 * calendar.day
      or @ants.any(ant => ant.id == earlier.id)
  }

  @world.pass_time()
  if @world.now % time_between_rounds == 0 { @start_round() }
  @let_ants_act()
  fliers = @see_off_queens()
  queen.lay(edit @world, @queen().body.place, @worker_count())
  royals = @welcome_ants()
  @bury_workers()
  Tidings { royals, fliers }
}

// Without rounds, busy workers might never come across a need in a back chamber.
fn Farm.start_round(edit self) {
  claim identical(@world, old @world) and @painted == old @painted and @ants.size == old @ants.size
  claim every i, ant in @ants { identical(ant, Ant { ..(old @ants)[i], round: ant.round }) }

  workers = List.filled_by(@ants.size, i => i).filter(i => @ants[i].is_worker())
  if workers.is_empty() { return }
  walker = workers[@world.now / time_between_rounds % workers.size]
  @ants[walker].round = strolling.stops_of_a_round(@world)
}

fn Farm.let_ants_act(edit self) {
  claim @ants.size == old @ants.size and @world.brood.size == old @world.brood.size
  claim @painted == old @painted and @world.queen.eggs_laid == old @world.queen.eggs_laid
  claim every i, young in old @world.brood {
    @world.brood[i].id == young.id
      and @world.brood[i].stage == young.stage
      and @world.brood[i].upbringing == young.upbringing
      and @world.brood[i].is_ripe() == young.is_ripe()
  }

  claim every i, young in old @world.brood {
    is_fair_bed(young, @world.brood[i].bed, old @ants, @world)
  }

  claim every i, earlier in old @ants {
    @ants[i].id == earlier.id
      and @ants[i].born == earlier.born
      and @ants[i].is_winged() == earlier.is_winged()
  }

  claim every i, earlier in old @ants { is_fair_step(earlier.body.place, @ants[i].body.place) }
  claim every i, earlier in old @ants { is_fair_lift(earlier.body, @ants[i].body, @world) }
  claim every i, earlier in old @ants { learns_for_herself(earlier, @ants[i], @world) }

  claim Ant.take_turn.calls.size == @ants.size
  claim every earlier in old @ants {
    any Ant.take_turn(ant) returned _ { ant.id == earlier.id }
  }

  claim every Ant.take_turn(left) returned _ {
    any ant in @ants { identical(ant, left) }
  }

  needs = senses.all_needs(@world, @ants.map(ant => ant.body.place))
  neglect.count_waits(edit @world, needs)
  for turn in 0..@ants.size {
    // Those who have yet to act are as they were, so a nurse lays brood where she stood at first.
    invariant every i in turn..@ants.size { identical(@ants[i], (old @ants)[i]) }

    // Every bed is judged at the same moment, so a move that was fair stays fair.
    invariant @world.now == old @world.now
      and identical(@world.climate, old @world.climate)
      and every i, young in old @world.brood {
        @world.brood.get(i) is some(later)
          and later.id == young.id
          and later.stage == young.stage
          and is_fair_bed(young, later.bed, old @ants, @world)
      }

    invariant Ant.take_turn.calls.size == turn and @ants.size == old @ants.size
    invariant every i in 0..turn {
      any Ant.take_turn(ant) returned _ { ant.id == (old @ants)[i].id }
    }

    invariant every Ant.take_turn(left) returned _ {
      any i in 0..turn { identical(@ants[i], left) }
    }

    @give_turn(turn, needs)
  }
}

fn Farm.give_turn(edit self, turn: Int, needs: [Encounter]) {
  proved require 0 <= turn < @ants.size
  spec was = (old @ants)[turn]

  claim @ants.size == old @ants.size and @world.brood.size == old @world.brood.size
  claim every i, ant in @ants { i == turn or identical(ant, (old @ants)[i]) }
  claim is_fair_step(was.body.place, @ants[turn].body.place)
  claim is_fair_lift(was.body, @ants[turn].body, @world)
  claim learns_for_herself(was, @ants[turn], @world)
  claim every cell: Cell {
    if @world.ground.is_undug(cell) { (old @world.ground).is_undug(cell) }
  }

  claim @world.now == old @world.now and identical(@world.climate, old @world.climate)
  claim every i, young in old @world.brood {
    later = @world.brood[i]
    later.id == young.id
      and later.stage == young.stage
      and later.upbringing == young.upbringing
      and later.is_ripe() == young.is_ripe()
      and is_fair_bed(young, later.bed, [was], @world)
  }

  // What she does takes nothing away from the lifts that came before.
  claim every i, ant in @ants, earlier: Body {
    if i != turn and is_fair_lift(earlier, ant.body, old @world) {
      is_fair_lift(earlier, ant.body, @world)
    }
  }

  @ants[turn].take_turn(edit @world, needs)
  prove every i, ant in @ants {
    every j, young in @world.brood {
      if i != turn and ant.body.load == :young(young.id) {
        (old @world.brood)[j].id == young.id
          and (old @world.brood)[j].bed == young.bed
          and (old @world.brood)[j].stage == young.stage
      }
    }
  }
}

// Returns the cocoons of the royals who have emerged.
fn Farm.welcome_ants(edit self) -> List<Young> {
  claim identical(@world, World { ..old @world, brood: @world.brood, winged: @world.winged })
  claim @painted == old @painted
  claim every young in @world.brood { (old @world.brood).has(young) }
  claim every young in old @world.brood {
    @world.brood.has(young)
      or (young.is_ready_to_emerge() and any ant in @ants {
        ant.id == young.id and ant.body.place == young.bed and ant.born == @world.now
      })
  }

  claim every ant in @ants {
    (any earlier in old @ants { identical(earlier, ant) })
      or (knows_nothing(ant) and any young in old @world.brood { young.id == ant.id })
  }

  claim every young in old @world.brood, ant in @ants {
    if ant.id == young.id { ant.is_winged() == young.has_earned_wings() }
  }

  claim every earlier in old @ants {
    any ant in @ants { identical(earlier, ant) }
  }

  var royals = List<Young>()
  while @world.brood.find_where(young => young.is_ready_to_emerge()) is some(ready) {
    cocoon = @world.brood.remove(ready)
    ant = Ant.from_cocoon(cocoon, @world.now)
    if ant.is_winged() {
      @world.winged[ant.id] = WingedQueen { scent: ant.body.place, last_meal: ant.born }
    }

    @ants.push(ant)
    if cocoon.is_royal() { royals.push(cocoon) }
  }

  royals
}

fn Farm.bury_workers(edit self) {
  claim identical(@world, old @world)
  claim every ant in @ants {
    any earlier in old @ants { identical(earlier, ant) }
  }

  claim every earlier in old @ants {
    earlier.is_worn_out(@world.now) or any ant in @ants { identical(earlier, ant) }
  }

  claim keeps_the_paint(old @painted, self)
  claim keeps_the_stories(old self, self)

  while @ants.find_where(ant => ant.is_worn_out(@world.now)) is some(oldest) {
    remember(@ants.remove(oldest), @world.now, edit @painted, edit @past_lives)
  }
}

// Returns those who have taken off.
fn Farm.see_off_queens(edit self) -> List<Ant> {
  claim identical(@world, World { ..old @world, winged: @world.winged })
  claim @flown == old @flown + result.size
  claim every ant in @ants {
    any earlier in old @ants { identical(earlier, ant) }
  }

  claim every earlier in old @ants {
    (any ant in @ants { identical(earlier, ant) })
      or any flier in result { identical(earlier, flier) }
  }

  claim every i, flier in result {
    is_fair_flight(flier, old @world)
      and (any earlier in old @ants { identical(earlier, flier) })
      and (every ant in @ants { ant.id != flier.id })
      and (every j, other in result { i == j or other.id != flier.id })
  }

  claim keeps_the_paint(old @painted, self)
  claim keeps_the_stories(old self, self)

  var fliers = List<Ant>()
  while @ants.find_where(ant => ant.takes_off(@world)) is some(ready) {
    invariant identical(@world, World { ..old @world, winged: @world.winged })
    invariant every id, winged in @world.winged { (old @world.winged).get(id) == winged }
    invariant every flier in fliers { is_fair_flight(flier, old @world) }
    invariant every flier in fliers {
      any earlier in old @ants { identical(earlier, flier) }
    }

    invariant every flier in fliers, ant in @ants { ant.id != flier.id }
    invariant every i, flier in fliers {
      every j, other in fliers { i == j or other.id != flier.id }
    }

    flier = @ants.remove(ready)
    _ = @world.winged.swap_remove(flier.id)
    @flown += 1
    remember(flier, @world.now, edit @painted, edit @past_lives)
    fliers.push(flier)
  }

  fliers
}

// Keeps the story of an ant who has gone, if she wore the paint.
fn remember(gone: Ant, now: Int, edit painted: Int?, edit past_lives: List<Life>) {
  if gone.id != painted { return }
  painted = none
  past_lives.insert(0, Life { ant: gone, ended: now })
  past_lives.truncate(most_past_lives)
}
