import test_tabs { BrowserTab, css, wait }
import ./rules/farm { Farm }
import ./rules/fixtures { at, block, ground_without, larva_at, two_room_world, upper_room }
import ./rules/nest { Chamber, Nest }
import ./visitor {
  brightness_at, color_at, figure, is_under_film, lamp_sliders, open_farm, open_window, pixel_of,
  point_at, seeds_outside, stored_save, tap,
}

with test_tabs

test "water darkens the sand where it's dripped, even from above, and nowhere else" {
  set_time_limit(120s)
  tab = open_farm(Farm(1))
  (near, far) = (brightness_at(tab, 20.5, 16.0), brightness_at(tab, 60.5, 16.0))
  tap(tab, 20.5, 4.0)
  wait(2s)
  expect brightness_at(tab, 20.5, 16.0) < near - 15 and brightness_at(tab, 60.5, 16.0) == far
}

type WayToDrip = on_the_door | from_the_air | with_the_keys | three_cells_down

test "a drop on the door or above it wets the door, and one in the shaft soaks in just there" {
  set_time_limit(120s)
  var world = two_room_world()
  world.ground = ground_without(block(42, 14, 42, 21))

  // The Colony panel reads the door once there has been a royal egg.
  world.queen.last_royal_egg = 0
  tab = open_farm(Farm.of(world, []))
  expect figure(tab, "At the door").ends_with(" 30% damp")
  way = each(WayToDrip.all)
  match way {
    :on_the_door => tap(tab, 42.5, 14.5)
    :from_the_air => tap(tab, 42.5, 6.5)
    :with_the_keys => for key in ["right", "up", "up", "up", "enter"] {
      tab.press_in(css("canvas"), key)
    }
    :three_cells_down => tap(tab, 42.5, 17.5)
  }

  damp = if way == :three_cells_down { "56% damp" } else { "61% damp" }
  expect figure(tab, "At the door").ends_with(" {damp}")
}

test "seeds are scattered a pinch at a time, until the page says that the box is full" {
  set_time_limit(120s)
  tab = open_farm(Farm(1))
  tab.click("Seeds")
  tap(tab, 70.0, 30.0)
  expect seeds_outside(tab) == "8"
  for _ in 0..15 { tap(tab, 70.0, 30.0) }
  expect seeds_outside(tab) == "120" and tab.is_visible("They have all the food that they can use.")
  wait(3s)
  expect color_at(tab, 70.5, 13.9).r > color_at(tab, 10.5, 13.9).r + 20
}

test "dragging the lamp moves it, as far as it can go, and doesn't use the tool" {
  set_time_limit(120s)
  tab = open_farm(Farm(1))
  tab.click("Seeds")
  point_at(tab, 33.5, -4.4)
  tab.pointer_down()
  point_at(tab, 61.5, -2.0)
  expect lamp_sliders(tab) == ("60", "5")
  point_at(tab, 95.0, 40.0)
  tab.pointer_up()
  point_at(tab, 10.0, 0.0)
  expect lamp_sliders(tab) == ("83", "10") and seeds_outside(tab) == "0"
  wait(1s)
  expect brightness_at(tab, 83.5, 3.7) > 230 and brightness_at(tab, 32.5, -2.7) < 120
}

test "a touch that's interrupted uses no tool, and lets go of the lamp" {
  set_time_limit(120s)
  tab = open_farm(Farm(1))
  tab.click("Seeds")
  for (x, y) in [pixel_of(tab, 32.5, -4.0), pixel_of(tab, 60.0, 30.0)] {
    tab.finger_down(css("canvas"), x, y)
    tab.cancel_touch()
  }

  point_at(tab, 10.0, 0.0)
  expect lamp_sliders(tab) == ("32", "2") and seeds_outside(tab) == "0"
  expect tab.count(css("canvas.at-lamp")) == 0

  // The next tap isn't taken for a second finger.
  tap(tab, 60.0, 30.0)
  expect seeds_outside(tab) == "8"
}

test "a right click does nothing" {
  set_time_limit(120s)
  tab = open_farm(Farm(1))
  tab.click("Seeds")
  tab.right_click(css("canvas"))
  expect seeds_outside(tab) == "0"
}

test "the arrow keys aim the tool, and Enter uses it" {
  set_time_limit(120s)
  tab = open_farm(Farm(1))
  dry = brightness_at(tab, 18.5, 18.0)
  for _ in 0..10 { tab.press_in(css("canvas"), "left") }
  tab.press("enter")
  wait(2s)
  expect brightness_at(tab, 18.5, 18.0) < dry - 15
}

test "two tabs keep one farm, and neither undoes what was done in the other" {
  set_time_limit(120s)
  first = open_farm(Farm(1), speed: :normal)
  second = open_window()
  first.click("Seeds")
  tap(first, 10.0, 10.0)
  second.type("Lower the lamp", "7")
  wait(12s)
  first.close()
  second.reload()
  expect seeds_outside(second) == "8" and lamp_sliders(second) == ("32", "7")
}

test "the lamp stays where it's held while another window saves the farm" {
  set_time_limit(120s)
  first = open_farm(Farm(1))
  second = open_window()
  point_at(second, 33.5, -4.4)
  second.pointer_down()
  point_at(second, 61.5, -2.0)
  wait(11s)
  second.pointer_up()
  expect lamp_sliders(second) == ("60", "5") and lamp_sliders(first) == ("60", "5")
}

const no_chamber = "Tap a chamber to shade it."

// Whether the upper and the lower room of `two_room_world` are drawn with the film on.
fn film(tab: BrowserTab) -> (Bool, Bool) {
  wait(600ms)
  (is_under_film(tab, at(38, 19)), is_under_film(tab, at(38, 44)))
}

test "D takes the shade, and taps put the film on, move it and take it off" {
  set_time_limit(120s)
  tab = open_farm(Farm.of(two_room_world(), []))
  tab.press("d")
  expect tab.texts(css(".tools [aria-pressed=true]")) == ["Shade"] and film(tab) == (false, false)
  tap(tab, 36.5, 20.5)
  expect film(tab) == (true, false)
  tap(tab, 38.5, 47.9)
  expect film(tab) == (false, true)
  tap(tab, 40.5, 45.5)
  expect film(tab) == (false, false) and not tab.is_visible(no_chamber)
}

test "a tap on the air, or on sand or a tunnel far from any chamber, leaves the film and says so" {
  set_time_limit(120s)
  var farm = Farm.of(two_room_world(), [])
  expect farm.shade(upper_room)
  tab = open_farm(farm)
  tab.click("Shade")
  (x, y) = each((60.5, 5.5), (38.5, 48.1), (42.5, 33.5))
  tap(tab, x, y)
  expect tab.is_visible(no_chamber) and film(tab) == (true, false)
}

test "so does a tap where a new queen has yet to dig her chamber" {
  set_time_limit(120s)
  tab = open_farm(Farm(1))
  tab.click("Shade")
  tap(tab, 40.5, 21.5)
  expect tab.is_visible(no_chamber)
}

test "a tap on the frame or the table doesn't reach a chamber in the corner of the box" {
  set_time_limit(120s)
  var world = two_room_world()
  corner = Chamber { middle: at(5, 51), reach: 3 }
  world.nest = Nest { chambers: [corner], marked: [] }
  world.ground = ground_without(corner.cells())
  tab = open_farm(Farm.of(world, []))
  tab.click("Shade")
  (x, y, is_near) = each((5.5, 54.5, false), (-0.5, 51.5, false), (0.5, 53.5, true))
  tap(tab, x, y)
  wait(600ms)
  expect is_under_film(tab, at(5, 50)) == is_near and tab.is_visible(no_chamber) != is_near
}

test "the arrow keys aim the shade, and Enter uses it" {
  set_time_limit(120s)
  tab = open_farm(Farm.of(two_room_world(), []))
  tab.press("d")
  tab.press_in(css("canvas"), "enter")
  expect film(tab) == (true, false)
  for _ in 0..12 { tab.press("down") }
  tab.press("enter")
  expect film(tab) == (false, true)
}

test "the film changes no reading, every tab keeps it, and a new farm has none" {
  set_time_limit(120s)
  var world = two_room_world()
  world.queen.eggs_laid = 1
  world.brood = [larva_at(1, at(36, 20))]
  first = open_farm(Farm.of(world, []))
  first.click("Shade")
  point_at(first, 36.5, 20.5)
  (probe, nursery) = (first.texts(css(".probe")), first.texts(css(".brood li")))
  tap(first, 36.5, 20.5)
  expect film(first) == (true, false) and probe.size == 1 and nursery.size == 3
  expect first.texts(css(".probe")) == probe and first.texts(css(".brood li")) == nursery

  first.reload()
  second = open_window()
  expect film(first) == (true, false) and film(second) == (true, false)
  second.click("Shade")
  tap(second, 38.5, 45.5)
  expect film(first) == (false, true)

  expect stored_save(first).contains("shaded")
  first.click("New farm")
  first.click("Start over")
  expect not stored_save(first).contains("shaded")
}
