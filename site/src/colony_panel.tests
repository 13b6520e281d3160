import test_tabs { BrowserTab, css, wait }
import ./rules/ant { Ant }
import ./rules/brood { Young, royal_at }
import ./rules/calendar { day, hour }
import ./rules/climate { Climate, lowest_lamp }
import ./rules/farm { Farm }
import ./rules/fixtures {
  at, farm_with, farm_with_a_winged_queen, larva_at, lower_room, staffed, two_room_world,
  upper_room, worker_on, young_at,
}
import ./rules/grid
import ./rules/keeping { days_kept, kept_for, look_after }
import ./rules/queen { Queen }
import ./rules/upbringing { Upbringing }
import ./rules/world { World }
import ./visitor { clock, figure, open_farm, seeds_outside, tap }

with test_tabs

const waiting_to_be_fed =
  "The larvae are waiting to be fed. There's food stored, and a worker has to bring it to them."

// All of a section's figures, each after its label.
fn figures_of(tab: BrowserTab, section: Str) -> List<Text> {
  tab.texts(css("{section} .figures div"))
}

fn waiting_and_flown(tab: BrowserTab) -> (Text, Text) {
  (figure(tab, "Winged queens waiting"), figure(tab, "Flown"))
}

test "a new farm has nothing to count" {
  set_time_limit(120s)
  tab = open_farm(Farm(1))
  expect tab.texts(css(".workers h2")) == ["0 workers"] and tab.count(css(".mood")) == 0
  expect figures_of(tab, ".nest") == [
    "Chambers 0", "Seeds outside 0", "Crumbs stored 0", "Grains dug 0", "On the mound 0",
    "Being carried 0",
  ]
  expect tab.has_text(css(".advice"), "Your queen is digging") and tab.count(css(".royals")) == 0
}

test "workers are counted by their jobs, and the queen isn't one" {
  set_time_limit(120s)
  workers = [
    worker_on(1, :hungry_mouth), worker_on(2, :fretful_brood), worker_on(3, :hungry_mouth),
    worker_on(4, :famine), worker_on(5, :loose_seed), Ant(6, at(42, 30), 0),
  ]
  tab = open_farm(staffed(two_room_world(), workers))
  expect tab.texts(css(".workers h2")) == ["6 workers"]
  expect tab.texts(css(".workers li")) == ["Nursing 3", "Digging 0", "Foraging 2", "Off duty 1"]
  widths =
    ["nursing", "foraging", "idle"].map(job => tab.bounding_box(css(".ribbon .job-{job}")).width)
  expect widths.map(width => (width / widths[2]).to_fixed(1)) == ["3.0", "2.0", "1.0"]
}

test "the brood's moods and the advice follow from where it lies" {
  set_time_limit(120s)
  var world = two_room_world()
  world.queen.eggs_laid = 9
  world.climate.lamp.lowering = 9
  world.brood = [Young(1, upper_room), larva_at(2, upper_room), larva_at(3, lower_room)]
  for larva in 1..=2 { world.brood[larva].feed() }
  for _ in 0..5 { world.larder.store_crumb(at(35, 45)) }
  expect world.larder.add_seed(9)

  // The upper room is at 43°C, and the lower at 25.4°C.
  tab = open_farm(Farm.of(world, []))
  expect tab.texts(css(".brood b")) == ["1 egg", "2 larvae", "0 cocoons"]
  expect tab.texts(css(".stage-egg .mood")) == ["too hot"]
  expect tab.texts(css(".stage-larva small")) == ["best at 26–29°C, 40–65% damp"]
  expect figure(tab, "Chambers") == "2" and figure(tab, "Crumbs stored") == "5"
  expect seeds_outside(tab) == "1"
  expect tab.is_visible("The eggs are too hot. Raise the lamp, or slide it away from them.")
}

test "starving larvae beside stored food are waiting to be fed, whatever their beds are like" {
  set_time_limit(120s)
  (bed, mood) = each((at(32, 29), "content"), (at(32, 20), "too dry"))
  var world = two_room_world()
  world.queen.eggs_laid = 9
  world.climate.lamp.lowering = if mood == "content" { 3 } else { 1 }
  _ = world.ground.dig(bed)
  world.brood = [larva_at(2, bed), larva_at(3, bed)]
  world.larder.store_crumb(at(35, 45))
  tab = open_farm(Farm.of(world, [Ant(1, at(42, 30), 0)]))
  expect tab.texts(css(".stage-larva .mood")) == [mood]
  expect tab.texts(css(".advice")) == [waiting_to_be_fed]
}

test "the advice doesn't go on saying that all is well once the larvae are starving" {
  set_time_limit(120s)
  var world = two_room_world(), larva = larva_at(2, at(32, 29))
  world.queen.eggs_laid = 9
  world.climate.lamp.lowering = 3
  world.larder.store_crumb(at(35, 45))

  // Its meal lasts for 200 ticks, so it begins to starve a second and a half after the page opens.
  larva.feed()
  for _ in 0..188 { larva.grow(world.climate, world.now) }
  _ = world.ground.dig(larva.bed)
  world.brood = [larva]
  tab = open_farm(Farm.of(world, []), speed: :normal)
  expect tab.has_text(css(".advice"), "The colony is doing well.")
  wait(1500ms)
  expect tab.texts(css(".advice")) == [waiting_to_be_fed]
}

// Its two larvae are fed and content, and its granary is bare. The queen lays nothing today.
fn world_whose_queen_has_waited(ticks: Int, meals: Int) -> World {
  var world = two_room_world()
  world.queen = Queen { ..world.queen, meals, eggs_laid: 9, next_egg_due: day, hungry_for: ticks }
  world.climate.lamp.lowering = 3
  _ = world.ground.dig(at(32, 29))
  world.brood = [larva_at(2, at(32, 29)), larva_at(3, at(32, 29))]
  for edit larva in world.brood { larva.feed() }
  world
}

test "the colony stops doing well at the moment that the queen has waited a day for a meal" {
  set_time_limit(120s)
  var world = world_whose_queen_has_waited(23 * hour, 1)
  has_food_stored = each(true, false)
  if has_food_stored { world.larder.store_crumb(at(35, 45)) } else { _ = world.larder.add_seed(3) }
  tab = open_farm(staffed(world, [Ant(1, lower_room, 0)]))

  // This puts the end of the hour between two of the times when the advice is reconsidered.
  wait(1s)
  tab.click("1×")
  while clock(tab) == "Day 1, 08:00" {
    expect tab.has_text(css(".advice"), "The colony is doing well.")
    wait(250ms)
  }

  expected = if has_food_stored {
    "The queen is waiting to be fed, and lays few eggs until she is."
  } else {
    "The nest is hungry, but there are seeds outside. Someone has to come across them."
  }

  expect tab.texts(css(".advice")) == [expected]
}

test "starving larvae and a bare granary come before a queen who has waited a day" {
  set_time_limit(120s)
  var world = world_whose_queen_has_waited(24 * hour, each(0, 1))
  expected = each("The larvae are waiting to be fed", "There's no food left", "The nest is hungry")
  if expected == "The nest is hungry" { expect world.larder.add_seed(3) }
  if expected == "The larvae are waiting to be fed" {
    world.larder.store_crumb(at(35, 45))
    world.brood[0] = larva_at(2, at(32, 29))
  }

  tab = open_farm(staffed(world, [Ant(1, lower_room, 0)]))
  expect tab.has_text(css(".advice"), expected)
}

test "cocoons are too deep if half of the wet ones lie where the sand never dries" {
  set_time_limit(120s)
  (depth, expected) = each(
    (
      20,
      "The cocoons are too deep, where the sand never dries. Keep a higher chamber dry and at 29–33°C, and the nurses will carry them up.",
    ),
    (19, "The cocoons are too wet. Let the sand dry, which is quickest under the lamp."),
  )
  var weather = Climate()
  weather.lamp.lowering = 7
  weather.drip(at(32, 27))
  cocoons = [young_at(1, at(32, 14 + 19), :cocoon), young_at(2, at(31, 14 + depth), :cocoon)]
  tab = open_farm(farm_with(cocoons, weather))
  expect tab.texts(css(".stage-cocoon .mood")) == ["too wet"]
  expect tab.texts(css(".advice")) == [expected]
}

test "a lamp that can go no further is only to be slid" {
  set_time_limit(120s)
  (young, end, one_notch_back, at_the_end, otherwise) = each(
    (
      young_at(1, at(80, 45), :larva),
      lowest_lamp,
      lowest_lamp - 1,
      "The larvae are too cold. Slide the lamp toward them.",
      "The larvae are too cold. Lower the lamp, or slide it toward them.",
    ),
    (
      young_at(1, at(32, 14), :egg),
      0,
      1,
      "The eggs are too hot. Slide the lamp away from them.",
      "The eggs are too hot. Raise the lamp, or slide it away from them.",
    ),
  )
  var weather = Climate()
  weather.lamp.lowering = one_notch_back
  if young.stage == :egg { weather.drip(young.bed) }
  tab = open_farm(farm_with([young], weather))
  expect tab.texts(css(".advice")) == [otherwise]
  tab.type("Lower the lamp", "{end}")
  expect tab.texts(css(".advice")) == [at_the_end]
}

test "the grains that have been dug are on the mound or being carried" {
  set_time_limit(120s)
  var farm = Farm(1)
  while farm.world.ground.grains[at(42, 16)] is not none { farm.tick() }
  tab = open_farm(farm)
  expect figure(tab, "Grains dug") == "3"
  expect figure(tab, "On the mound") == "2" and figure(tab, "Being carried") == "1"
}

test "each royal is listed with her stage and her share of contented time, rounded down" {
  set_time_limit(120s)
  farm = farm_with_a_winged_queen(12)
  var world = farm.world
  world.queen.eggs_laid = 105
  world.brood = [
    royal_at(102, upper_room, :cocoon, so_far: Upbringing { ticks: 2000, content: 1499 }),
    royal_at(103, at(39, 20), :larva, so_far: Upbringing { ticks: 900, content: 899 }),
    Young(104, lower_room),
    Young(105, at(39, 45), is_royal: true),
  ]
  tab = open_farm(staffed(world, [farm.ants[1]]))
  expect tab.texts(css(".royals li > *")).chunks(3).map(cells => cells.join(", ")) == [
    "Clover the 3rd, winged, 80% content",
    "Hazel the 3rd, cocoon, 74% content",
    "Poppy the 3rd, larva, 99% content",
    "Tansy the 3rd, egg, 100% content",
  ]
  expect figures_of(tab, ".royals")
    == ["Winged queens waiting 1", "Flown 0", "At the door 31.6°C, 30% damp"]
  expect tab.texts(css(".workers h2")) == ["0 workers"]
}

test "a winged queen is ready to fly, and after a drop beside the door she's counted as flown" {
  set_time_limit(120s)
  tab = open_farm(farm_with_a_winged_queen(11))
  expect tab.texts(css(".advice")) == [
    "A winged queen is ready to fly. Drip water beside the door, and keep it at 28°C or more for the afternoon.",
  ]
  tap(tab, 43.5, 14.5)
  wait(3s)
  expect tab.has_text(css(".advice"), "The colony is doing well.")
  expect figures_of(tab, ".royals")
    == ["Winged queens waiting 1", "Flown 0", "At the door 31.4°C, 61% damp"]
  tab.click("1×")
  wait(6s)
  expect waiting_and_flown(tab) == ("0", "1") and tab.count(css(".royals li")) == 0
  tab.reload()
  expect waiting_and_flown(tab) == ("0", "1")
}

// From the 26th morning the first chamber is shaded, and the door has a drop every fifth day.
fn look_after_and_send_off(edit farm: Farm) {
  look_after(edit farm)
  if days_kept(farm) == 25 { expect farm.shade(at(40, 21)) }
  if days_kept(farm) >= 25 and days_kept(farm) % 5 == 0 { farm.drip(grid.door) }
}

// The figures were recorded, and not worked out from the rules.
test "a farm that's shaded, and whose door is watered, shows the recorded figures after 40 days" {
  set_time_limit(5m)
  (seed, workers, chambers, dug, stored, waiting, flown) =
    each((1, 62, 15, 564, 655, 2, 6), (2, 63, 13, 538, 650, 2, 5))
  tab = open_farm(kept_for(40, seed: seed, care: look_after_and_send_off))
  expect clock(tab) == "Day 41, 08:00" and tab.texts(css(".workers h2")) == ["{workers} workers"]
  expect figure(tab, "Chambers") == "{chambers}" and figure(tab, "Grains dug") == "{dug}"
  expect figure(tab, "Crumbs stored") == "{stored}"
  expect waiting_and_flown(tab) == ("{waiting}", "{flown}")
}
