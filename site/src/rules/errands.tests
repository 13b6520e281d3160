// Each job can see the whole world, but mustn't lead a worker to a need that she hasn't met. So
// these tests put her in two worlds that differ only in what she hasn't met, and compare her steps.
import random { Rng }
import ./ant { Ant }
import ./calendar { day, hour }
import ./fixtures { at, block, larva_at, lower_room, two_room_world, upper_room, winged_queen }
import ./grid { Cell, distance }
import ./mind { Encounter, Need }
import ./queen { Queen }
import ./senses
import ./world { World }

// Three galleries lead off the shaft. There's a larva in each cell of them, and some in each room.
const galleries = block(30, 24, 41, 24) + block(30, 28, 41, 28) + block(30, 32, 41, 32)
const beds = galleries + block(38, 20, 40, 20) + block(38, 45, 40, 45)
const unfed_larvae = List.filled_by(beds.size, i => larva_at(i, beds[i]))

type Trouble =
  | hungry_larva
  | hungry_queen
  | hungry_winged_queen
  | fretful_larva
  | crowd
  | digging
  | seed

// Something that has been wanting for this many ticks.
data Want { trouble: Trouble, place: Cell, waited: Int = 0 }

// A world, and where the other ants are in it.
data Scene { world: World, others: List<Cell> = [] }

// Nothing in it wants anything, apart from these.
fn scene_with(wants: [Want], has_food: Bool = true) -> Scene {
  var world = two_room_world(), others = List<Cell>()
  for cell in galleries { _ = world.ground.dig(cell) }
  for shelf in [at(36, 20), at(36, 45)] {
    if has_food { world.larder.store_crumb(shelf) }
  }

  for unfed in unfed_larvae {
    var larva = copy unfed
    hunger = wants.first_where(want => want.trouble == :hungry_larva and want.place == larva.bed)
    fret = wants.first_where(want => want.trouble == :fretful_larva and want.place == larva.bed)
    if hunger is none { larva.feed() }
    if fret is none { larva.quiet_until = world.now + 1 }
    for _ in 0..(hunger?.waited else fret?.waited else 0) { larva.wait_for_care(fret is not none) }
    world.brood.push(larva)
  }

  for want in wants {
    match want.trouble {
      :hungry_larva | :fretful_larva => {}
      :hungry_queen => world.queen = Queen { scent: want.place, meals: 0, hungry_for: want.waited }
      :hungry_winged_queen => {
        id = 100 + want.place
        _ = winged_queen(edit world, id, want.place)
        world.winged_queen(id).last_meal -= 2 * day + want.waited
      }
      :crowd => others += List.filled(12, want.place)
      :digging => {
        world.nest.mark([want.place])
        world.nest.undug_for = want.waited
      }
      :seed => {
        expect world.larder.add_seed(grid.column(want.place))
        world.larder.ungathered_for = want.waited
      }
    }
  }

  Scene { world, others }
}

fn Scene.needs(self) -> List<Encounter> { senses.all_needs(@world, @others) }

fn Scene.sensed_from(self, place: Cell) -> List<Encounter> {
  @needs().filter(need => @world.ground.can_sense(place, need.place))
}

// She has met this scene's need of that kind, and has taken it up.
fn Scene.worker_on(self, need: Need, place: Cell, age: Int = 0) -> Ant {
  met = @needs().first_where(found => found.need == need) else panic("there's no such need")
  var worker = Ant(99, place, @world.now - age)
  for _ in 0..80 { worker.mind.meet(met) }
  worker.mind.choose_errand(:grown)
  worker
}

fn Scene.give_turn(edit self, edit worker: Ant) {
  needs = @needs()
  worker.take_turn(edit @world, needs)
}

// Expects her to do the same in both scenes, until she can sense a difference or marks out new
// work, which has to fit in with the rest. Returns the steps that she took until then.
fn steps_in_both(take worker: Ant, take one: Scene, take other: Scene) -> List<Cell> {
  var twin = copy worker, steps = List<Cell>()
  next_survey = one.world.nest.next_survey
  for _ in 0..10 * hour {
    if one.sensed_from(worker.body.place) != other.sensed_from(twin.body.place) { break }
    need = worker.mind.errand?.need
    one.give_turn(edit worker)
    other.give_turn(edit twin)
    if min(one.world.nest.next_survey, other.world.nest.next_survey) > next_survey { break }
    expect worker.body == twin.body and worker.mind.errand == twin.mind.errand
    steps.push(worker.body.place)

    // She can tell whether a famine is over, and that decides if she'll try again later.
    if need == :famine and worker.mind != twin.mind { break }
    expect worker == twin
  }

  steps
}

fn any_want(trouble: Trouble, edit rng: Rng) -> Want {
  places: List<Cell> = match trouble {
    :hungry_larva | :hungry_queen | :hungry_winged_queen | :fretful_larva => beds
    :crowd => [upper_room, lower_room]
    :digging => galleries.map(cell => cell - grid.width) + block(43, 15, 43, 45)
    :seed => block(0, 13, grid.width - 1, 13)
  }

  waits = [0, hour, 8 * hour, 12 * hour, 2 * day, 10 * day]
  Want { trouble, place: places[rng.below(places.size)], waited: waits[rng.below(waits.size)] }
}

// These are the exceptions in README.md.
fn may_know_of(other: Want, met: Want) -> Bool {
  match (met.trouble, other.trouble) {
    (:hungry_queen, :hungry_queen) => true
    (:fretful_larva, :fretful_larva) => other.place == met.place
    (:crowd, :digging) => distance(other.place, met.place) <= 15
    else => false
  }
}

test "until she can sense another need, it makes no difference to her errand" (seed: u16) {
  set_time_limit(5m)
  (need, trouble) = each<(Need, Trouble)>(
    (:hungry_mouth, :hungry_larva),
    (:hungry_mouth, :hungry_queen),
    (:hungry_mouth, :hungry_winged_queen),
    (:famine, :hungry_larva),
    (:famine, :hungry_queen),
    (:fretful_brood, :fretful_larva),
    (:crowding, :crowd),
    (:open_face, :digging),
    (:loose_seed, :seed),
  )
  var rng = random.new(seed)
  for hidden in Trouble.all {
    met = any_want(trouble, edit rng)
    has_food = need != :famine and rng.chance(0.8)
    start = at(42, rng.between(14, 45))
    worker = scene_with([met], has_food: has_food).worker_on(need, start, age: rng.below(16 * day))

    // Somebody may have seen to the need that she met, and both worlds may have another.
    besides = any_want(Trouble.all[rng.below(Trouble.all.size)], edit rng)
    shared = [met, besides].filter_map(want => if rng.chance(0.6) { want } else { none })
    secrets = List
      .filled_by(if rng.chance(0.7) { 1 } else { 8 }, _ => any_want(hidden, edit rng))
      .filter(secret => not ([met] + shared).any(want => may_know_of(secret, want)))
    var quieter = scene_with(shared, has_food: has_food)
    var busier = scene_with(shared + secrets, has_food: has_food)
    if rng.chance(0.5) {
      quieter.world.nest.next_survey = day
      busier.world.nest.next_survey = day
    }

    _ = steps_in_both(worker, quieter, busier)
  }
}

test "a worker who has met starvation but no seed searches alike, wherever the only seed lies" {
  larva = Want { trouble: :hungry_larva, place: lower_room, waited: each(0, 2 * day) }
  var left = scene_with([larva, Want { trouble: :seed, place: at(0, 13) }], has_food: false)
  var right = scene_with([larva, Want { trouble: :seed, place: at(83, 13) }], has_food: false)
  luck = each(1..=4)
  (left.world.rng, right.world.rng) = (random.new(luck), random.new(luck))
  steps = steps_in_both(left.worker_on(:famine, at(39, 45)), left, right)
  expect steps.any(step => not grid.is_underground(step))
}

test "a nurse who has met only a larva goes the same way, however long the queen has waited" {
  larva = Want { trouble: :hungry_larva, place: upper_room, waited: each(0, 8 * hour) }
  unfed = scene_with([larva, Want { trouble: :hungry_queen, place: at(37, 45), waited: 2 * day }])
  var fed = scene_with([larva])
  fed.world.queen.scent = at(37, 45)
  steps = steps_in_both(fed.worker_on(:hungry_mouth, at(42, 30)), fed, unfed)
  expect steps.any(step => distance(step, larva.place) <= 1)
}

test "a crowded worker joins digging that's 15 cells from the crowd, but not 16" {
  crowd = Want { trouble: :crowd, place: upper_room }
  (cells, may_survey) = (each(15, 16), each(false, true))
  var scene = scene_with([crowd, Want { trouble: :digging, place: at(43, 20 + cells) }])
  if not may_survey { scene.world.nest.next_survey = day }
  var worker = scene.worker_on(:crowding, crowd.place)
  while worker.mind.errand is not none and worker.body.route.is_empty() {
    scene.give_turn(edit worker)
  }

  expect (worker.body.route.last() == at(42, 20 + cells)) == (cells == 15)
}

test "a worker who has never sensed a hungry winged queen doesn't set off to feed her" {
  var fed = scene_with([])
  var unfed = scene_with([Want { trouble: :hungry_winged_queen, place: lower_room, waited: day }])
  luck = each(1..=4)
  (fed.world.rng, unfed.world.rng) = (random.new(luck), random.new(luck))
  worker = Ant(99, upper_room, fed.world.now - each(0, 15) * day)
  expect steps_in_both(worker, fed, unfed).size > hour
}
