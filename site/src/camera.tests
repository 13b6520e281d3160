import test_tabs { BrowserTab, css, wait }
import ./rules/ant { Ant }
import ./rules/farm { Farm }
import ./rules/fixtures { lower_room, staffed, two_room_world }
import ./visitor { brightness_at, open_farm, point_at, seeds_outside, tap }

with test_tabs

// The moisture tells which row is in the middle of the canvas. It's 36% at row 24, and 50% at 45.
fn is_centered_on(tab: BrowserTab, moisture: Str) -> Bool {
  point_at(tab, 42.0, 24.5)
  tab.has_text(css(".probe"), moisture)
}

test "zoomed in, a tap waters the sand that's shown under it" {
  set_time_limit(120s)
  tab = open_farm(Farm(1))
  (near, far) = (brightness_at(tab, 57.0, 17.0), brightness_at(tab, 72.0, 17.0))
  tab.click("Zoom in")
  tap(tab, 72.0, 9.5)
  tab.click("Zoom out")
  wait(2s)
  expect brightness_at(tab, 57.0, 17.0) < near - 15 and brightness_at(tab, 72.0, 17.0) == far
}

test "zoomed in, a drag moves the picture and uses no tool" {
  set_time_limit(120s)
  tab = open_farm(Farm(1))
  tab.click("Seeds")
  tab.click("Zoom in")
  point_at(tab, 60.0, 50.0)
  tab.pointer_down()
  point_at(tab, 60.0, 9.0)
  tab.pointer_up()

  // The bottom of the scene stops the drag, with row 41 in the middle.
  expect is_centered_on(tab, "48%") and seeds_outside(tab) == "0"
}

test "following brings the painted ant to the middle, until it's switched off" {
  set_time_limit(120s)
  var farm = staffed(two_room_world(), [Ant(1, lower_room, 0)])
  expect farm.paint(1)
  tab = open_farm(farm)
  tab.click("Painted ant")
  tab.click("Follow")
  wait(3s)
  expect is_centered_on(tab, "50%")
  tab.click("Follow")
  wait(1s)
  expect is_centered_on(tab, "36%")
}

test "zoomed in, the arrow keys can't take the cursor out of sight" {
  set_time_limit(120s)
  tab = open_farm(Farm(1))
  for _ in 0..2 { tab.click("Zoom in") }
  for _ in 0..25 { tab.press_in(css("canvas"), "down") }

  // Row 33 is the lowest that shows.
  expect tab.has_text(css(".probe"), "42%")
}

test "zoomed in, Shift and the arrow keys move the picture as far as a drag can" {
  set_time_limit(120s)
  tab = open_farm(Farm(1))
  tab.click("Zoom in")
  for _ in 0..6 { tab.press_in(css("canvas"), "shift+down") }
  expect is_centered_on(tab, "48%")
}

fn probe_reading(tab: BrowserTab) -> List<Text> {
  point_at(tab, 42.0, 40.0)
  tab.texts(css(".probe"))
}

test "whichever way a drag can take the picture, the keys can too" {
  set_time_limit(120s)
  (key, x, y) =
    each(("left", 95.0, 24.5), ("right", -6.0, 24.5), ("up", 42.0, 62.0), ("down", 42.0, -12.0))
  tab = open_farm(Farm(1))
  tab.click("Zoom in")
  at_first = probe_reading(tab)
  point_at(tab, 42.0, 24.5)
  tab.pointer_down()
  point_at(tab, x, y)
  tab.pointer_up()
  dragged = probe_reading(tab)
  expect dragged != at_first

  tab.click("Zoom out")
  tab.click("Zoom in")
  for _ in 0..6 { tab.press_in(css("canvas"), "shift+{key}") }
  expect probe_reading(tab) == dragged
}

test "the wheel over the picture scrolls the page, and doesn't zoom" {
  set_time_limit(120s)
  tab = open_farm(Farm(1), screen: :window(390, 600))
  top = tab.bounding_box(css("canvas")).y
  tab.scroll_by(css("canvas"), 0.0, 100.0)
  wait(500ms)
  expect tab.bounding_box(css("canvas")).y == top - 100.0 and tab.is_disabled("Zoom out")
}
