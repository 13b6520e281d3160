// A keeper comes back to a farm where only old workers are left. Each test tries a dozen farms.
import ./calendar { day }
import ./climate { Lamp, lowest_lamp }
import ./farm { Farm }
import ./grid { door_column }
import ./keeping { give_a_pinch, kept_for, run_for, tick_with }
import ./mind { Job }

// Gives a pinch of seeds, and lets this many days pass after the first crumb is stored. Returns how
// long after it the queen had a meal, if she did, and the same for each larva that was starving.
fn waits_for_a_meal(edit farm: Farm, days: Int, is_daily: Bool = true) -> (Int?, List<Int?>) {
  starving = farm.world.brood.filter(young => young.is_starving()).map(young => young.id)
  var queen: Int? = none, larvae = Map<Int, Int>(), ticks = 0, waited = 0
  while waited < days * day {
    if ticks == 0 or (is_daily and ticks % day == 0) { give_a_pinch(edit farm) }
    ticks += 1
    eggs_laid = farm.world.queen.eggs_laid
    farm.tick()
    world = farm.world
    if waited == 0 and world.larder.piles.is_empty() {
      expect ticks < day
      continue
    }

    waited += 1

    // She may turn a meal into an egg in the very tick that she has it.
    has_laid = world.brood.any(young => young.id > eggs_laid and not young.is_provisioned)
    if queen is none and (has_laid or world.queen.meals > 0) { queen = waited }
    for young in world.brood {
      if not young.is_starving() and not larvae.has(young.id) { larvae[young.id] = waited }
    }
  }

  (queen, starving.map(id => larvae.get(id)))
}

test "in a farm that was never fed, everyone has a meal within a day of the first crumb" {
  set_time_limit(120s)
  var farm = Farm(each(1..=12))
  run_for(edit farm, 13 * day)
  returned = farm.world.now
  expect farm.world.queen.meals == 0
  (queen, larvae) = waits_for_a_meal(edit farm, 1, is_daily: each(true, false))
  expect queen is not none and larvae.size == 2 and larvae.all(wait => wait is not none)

  servers = farm.ants.filter(worker => worker.diary.count(:served_a_meal) > 0)
  expect not servers.is_empty()
  for server in servers {
    expect server.diary.stints.any(stint => stint.need.job == :nursing and stint.until > returned)
  }
}

// A large colony that has had no seeds for so long that all its workers are old.
fn after_a_famine(seed: Int) -> Farm {
  var farm = kept_for(10, seed: seed, care: give_a_pinch)
  while farm.ants.any(worker => worker.age(farm.world.now) < 11 * day) { farm.tick() }
  farm
}

test "after a famine, most larvae have a meal within two days, and all within four" {
  set_time_limit(120s)
  var farm = after_a_famine(each(1..=12))
  (_, waits) = waits_for_a_meal(edit farm, 4)
  expect waits.all(wait => wait is not none)
  expect 2 * waits.count(wait => wait is some(ticks) and ticks <= 2 * day) > waits.size
}

test "after a famine, half of the larvae are carried from a low lamp within two days" {
  set_time_limit(120s)
  var farm = after_a_famine(each(1..=12))
  larvae = farm.world.brood.filter(young => young.stage == :larva)
  farm.move_lamp(Lamp { column: door_column, lowering: lowest_lamp })
  run_for(edit farm, 2 * day)
  world = farm.world
  better_off = larvae.count(before => {
    after = world.brood.first_where(young => young.id == before.id) else return false
    not after.is_held and before.prefers(after.bed, world.climate, world.now)
  })

  expect not larvae.is_empty() and 2 * better_off >= larvae.size
}

test "in a farm that's fed every day, the young still nurse and the old still forage" {
  set_time_limit(120s)
  var farm = kept_for(20, seed: each(1..=12), care: give_a_pinch)
  var young = List<Job>(), elderly = List<Job>()
  for _ in 0..10 * day {
    tick_with(edit farm, give_a_pinch)
    for worker in farm.ants[1..] {
      job = worker.mind.job() else continue
      age = worker.age(farm.world.now)
      if age < 5 * day { young.push(job) } else if age >= 11 * day { elderly.push(job) }
    }
  }

  expect not young.is_empty() and 5 * young.count(job => job == :nursing) >= 4 * young.size
  expect not elderly.is_empty() and 5 * elderly.count(job => job == :foraging) >= 4 * elderly.size
}
