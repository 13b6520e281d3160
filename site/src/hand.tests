import test_tabs { BrowserTab, css, open_tab, wait }
import ./rules/farm { Farm }
import ./visitor { brightness_at, color_at, open_farm, pixel_of, point_at, tap }

with test_tabs

fn seeds_outside(tab: BrowserTab) -> Text { tab.texts(css(".nest dd"))[1] }

fn lamp(tab: BrowserTab) -> (Text, Text) {
  (tab.value("Slide the lamp"), tab.value("Lower the lamp"))
}

test "water darkens the sand where it's dripped, even from above, and nowhere else" {
  set_time_limit(120s)
  tab = open_farm(Farm(1))
  (near, far) = (brightness_at(tab, 20.5, 16.0), brightness_at(tab, 60.5, 16.0))
  tap(tab, 20.5, 4.0)
  wait(2s)
  expect brightness_at(tab, 20.5, 16.0) < near - 15 and brightness_at(tab, 60.5, 16.0) == far
}

test "seeds are scattered a pinch at a time, until the page says that the box is full" {
  set_time_limit(120s)
  tab = open_farm(Farm(1))
  tab.click("Seeds")
  tap(tab, 70.0, 30.0)
  expect seeds_outside(tab) == "8"
  for _ in 0..15 { tap(tab, 70.0, 30.0) }
  expect seeds_outside(tab) == "120" and tab.is_visible("They have all the food that they can use.")
  wait(3s)
  expect color_at(tab, 70.5, 13.9).r > color_at(tab, 10.5, 13.9).r + 20
}

test "dragging the lamp moves it, as far as it can go, and doesn't use the tool" {
  set_time_limit(120s)
  tab = open_farm(Farm(1))
  tab.click("Seeds")
  point_at(tab, 33.5, -4.4)
  tab.pointer_down()
  point_at(tab, 61.5, -2.0)
  expect lamp(tab) == ("60", "5")
  point_at(tab, 95.0, 40.0)
  tab.pointer_up()
  point_at(tab, 10.0, 0.0)
  expect lamp(tab) == ("83", "10") and seeds_outside(tab) == "0"
  wait(1s)
  expect brightness_at(tab, 83.5, 3.7) > 230 and brightness_at(tab, 32.5, -2.7) < 120
}

test "a touch that's interrupted uses no tool, and lets go of the lamp" {
  set_time_limit(120s)
  tab = open_farm(Farm(1))
  tab.click("Seeds")
  for (x, y) in [pixel_of(tab, 32.5, -4.0), pixel_of(tab, 60.0, 30.0)] {
    tab.finger_down(css("canvas"), x, y)
    tab.cancel_touch()
  }

  point_at(tab, 10.0, 0.0)
  expect lamp(tab) == ("32", "2") and seeds_outside(tab) == "0"
  expect tab.count(css("canvas.at-lamp")) == 0

  // The next tap isn't taken for a second finger.
  tap(tab, 60.0, 30.0)
  expect seeds_outside(tab) == "8"
}

test "a right click does nothing" {
  set_time_limit(120s)
  tab = open_farm(Farm(1))
  tab.click("Seeds")
  tab.right_click(css("canvas"))
  expect seeds_outside(tab) == "0"
}

test "the arrow keys aim the tool, and Enter uses it" {
  set_time_limit(120s)
  tab = open_farm(Farm(1))
  dry = brightness_at(tab, 18.5, 18.0)
  for _ in 0..10 { tab.press_in(css("canvas"), "left") }
  tab.press("enter")
  wait(2s)
  expect brightness_at(tab, 18.5, 18.0) < dry - 15
}

test "two tabs keep one farm, and neither undoes what was done in the other" {
  set_time_limit(120s)
  first = open_farm(Farm(1), speed: :normal)
  second = open_tab("/")
  second.set_frame_rate(4)
  first.click("Seeds")
  tap(first, 10.0, 10.0)
  second.type("Lower the lamp", "7")
  wait(12s)
  first.close()
  second.reload()
  expect seeds_outside(second) == "8" and lamp(second) == ("32", "7")
}

test "the lamp stays where it's held while another window saves the farm" {
  set_time_limit(120s)
  first = open_farm(Farm(1))
  second = open_tab("/")
  second.set_frame_rate(4)
  point_at(second, 33.5, -4.4)
  second.pointer_down()
  point_at(second, 61.5, -2.0)
  wait(11s)
  second.pointer_up()
  expect lamp(second) == ("60", "5") and lamp(first) == ("60", "5")
}
