import test_tabs { BrowserTab, css, wait }
import ./picture/lens { Band, Lens }
import ./rules/brood { Stage }
import ./rules/climate { Conditions, climate_with }
import ./rules/farm { Farm }
import ./rules/fixtures { at, block, two_room_world, upper_room, young_at }
import ./visitor { brightness_at, color_at, open_farm, point_at }

with test_tabs

// The line of the legend whose color is nearest to the picture's at a point.
fn reading(tab: BrowserTab, lens: Lens, x: F64, y: F64) -> Text {
  seen = color_at(tab, x, y)
  nearest = Band.all.filter(band => band.lens == lens).min_by(band => {
    color = Int(band.color)
    (seen.r - color / 65_536).abs()
      + (seen.g - color / 256 % 256).abs()
      + (seen.b - color % 256).abs()
  })

  nearest?.label else ""
}

test "the warmth lens shows who would like each depth under the lamp" {
  set_time_limit(120s)
  tab = open_farm(Farm(1))
  tab.type("Lower the lamp", "5")
  tab.click("Warmth")
  wait(1s)

  // These are at 37.7, 31.2, 27.6, 24.6 and 21.6°C.
  expect [17.5, 28.5, 34.5, 41.5, 52.5].map(y => reading(tab, :warmth, 32.5, y))
    == ["Too hot", "Cocoons", "Larvae", "Eggs", "Too cold"]
  expect tab.texts(css(".caption li")) == ["Too cold", "Eggs", "Larvae", "Cocoons", "Too hot"]
}

test "the moisture lens shows rings around two drops of water" {
  set_time_limit(120s)
  var farm = Farm(1)
  for _ in 0..2 { farm.drip(at(32, 26)) }
  tab = open_farm(farm)
  tab.click("Moisture")
  wait(1s)

  // These are at 100, 69, 54 and 38%, and the deeper one is at 44%.
  expect [32.5, 37.5, 38.5, 42.5].map(x => reading(tab, :moisture, x, 26.5))
    == ["Too wet", "Eggs", "Larvae and eggs", "Cocoons"]
  expect reading(tab, :moisture, 32.5, 36.5) == "Larvae"
}

test "a lens colors a chamber as its legend does, and the walls and the brood still show" {
  set_time_limit(120s)
  (lens, warmth, moisture, band, stage) = each<(Lens, Int, Int, Band, Stage)>(
    (:warmth, 270, 34, :warm, :larva),
    (:warmth, 310, 34, :warmer, :cocoon),
    (:moisture, 270, 34, :dry, :egg),
  )
  var world = two_room_world()
  world.climate = climate_with(Conditions { warmth, moisture }, upper_room, world.now)
  world.queen.eggs_laid = 1
  world.brood = [young_at(1, at(36, 20), stage)]
  tab = open_farm(Farm.of(world, []))
  tab.click(lens.label)
  wait(1s)
  (floor, wanted) = (color_at(tab, 38.5, 20.4), Int(band.color))
  expect reading(tab, lens, 38.5, 20.4) == band.label
  expect (floor.r - wanted / 65_536).abs() < 25 and (floor.g - wanted / 256 % 256).abs() < 25

  // Something far darker than the chamber runs along its floor and the shaft, and round the brood.
  lit = brightness_at(tab, 38.5, 20.4)
  expect [21.0, 21.2, 21.4].any(y => brightness_at(tab, 39.5, y) < lit - 40)
  expect [42.9, 43.1, 43.3].any(x => brightness_at(tab, x, 24.5) < lit - 40)
  expect [20.5, 20.6, 20.7].any(y => brightness_at(tab, 36.5, y) < lit - 80)
  expect brightness_at(tab, 36.5, 21.1) > 150
}

test "the traffic lens lights up the part of the shaft that's worn" {
  set_time_limit(120s)
  var world = two_room_world()
  for _ in 0..400 {
    for cell in block(42, 24, 42, 30) { world.trails.tread(cell) }
  }

  tab = open_farm(Farm.of(world, []))
  expect color_at(tab, 42.5, 27.5).b < 100
  tab.click("Traffic")
  wait(1s)
  expect color_at(tab, 42.5, 27.5).b > 180 and color_at(tab, 42.5, 36.5).b < 100
}

test "the probe reads the sand under the pointer, and nothing in the air" {
  set_time_limit(120s)
  tab = open_farm(Farm(1))
  point_at(tab, 32.5, 18.5)
  expect tab.texts(css(".probe")) == ["31.1°C, 32% damp: good for cocoons"]
  point_at(tab, 72.5, 44.5)
  expect tab.texts(css(".probe")) == ["20.6°C, 50% damp"]
  point_at(tab, 72.5, 5.0)
  expect tab.count(css(".probe")) == 0
}
