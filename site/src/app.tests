import test_tabs { BoundingBox, BrowserTab, becomes_true, css, wait }
import ./rules/climate { Lamp, lowest_lamp }
import ./rules/keeping { kept_for }
import ./visitor {
  brightness_at, clock, lamp_sliders, last_visit, open_farm, open_window, pixel_of, seeds_outside,
  small_window, stored_save, tap,
}

with test_tabs

test "the queen's shaft shows in the picture once she has dug it" {
  set_time_limit(120s)
  tab = open_window()
  wait(1s)
  expect brightness_at(tab, 42.5, 17.5) > 150
  wait(60s)
  expect brightness_at(tab, 46.5, 17.5) > 150

  // An ant may be passing that very spot.
  expect becomes_true(2s, () => brightness_at(tab, 42.5, 17.5) < 90)
}

test "the first farm of README.md goes as it says" {
  set_time_limit(5m)
  tab = open_window(screen: small_window)
  wait(1s)
  dry = brightness_at(tab, 48.5, 20.5)
  tap(tab, 46.5, 20.5)
  wait(2s)
  expect brightness_at(tab, 48.5, 20.5) < dry - 15
  tab.click("Seeds")
  for _ in 0..3 { tap(tab, 58.5, 30.5) }
  expect seeds_outside(tab) == "24"
  tab.click("10×")
  wait(1m)
  tab.click("1×")
  expect clock(tab).starts_with("Day 11,") and 15 <= last_visit(tab).farm.worker_count() <= 25
  tab.type("Lower the lamp", "{lowest_lamp}")
  expect becomes_true(30s, () => {
    tab.is_visible("The nurses are carrying brood to beds that suit it better.")
  })
}

test "starting over asks first, and then clears the nest from the figures and the picture" {
  set_time_limit(120s)
  tab = open_farm(kept_for(2))
  tab.click("New farm")
  tab.click("Cancel")
  expect clock(tab) == "Day 3, 08:00"
  tab.click("New farm")
  tab.click("Start over")
  wait(1s)
  expect brightness_at(tab, 39.5, 20.5) > 150
  tab.reload()
  expect clock(tab) == "Day 1, 08:00" and tab.is_visible("0 workers")
}

test "the keys that the guide lists pick a tool and a speed" {
  set_time_limit(120s)
  tab = open_farm(kept_for(0))
  tab.click("Guide")
  expect tab.has_text(css("dialog"), "Take the seeds")
  tab.press("escape")
  tab.press("s")
  tab.press("2")
  expect tab.texts(css("[aria-pressed=true]")) == ["3×", "Seeds", "Sand"]
}

test "keys choose tools and speeds, and Space uses a tool, but Enter with Ctrl or Alt doesn't" {
  set_time_limit(120s)
  tab = open_farm(Farm(1))
  for (key, choice) in [
    ("p", "Paint"), ("3", "10×"), ("w", "Water"), ("1", "1×"), ("s", "Seeds"), ("0", "Pause"),
  ] {
    expect tab.attribute(choice, "aria-pressed") == "false"
    tab.press(key)
    expect tab.attribute(choice, "aria-pressed") == "true"
  }

  for keys in ["ctrl+enter", "alt+enter"] { tab.press_in(css("canvas"), keys) }
  expect seeds_outside(tab) == "0"
  tab.press_in(css("canvas"), "space")
  expect seeds_outside(tab) == "8"
}

test "the guide explains royal eggs and the flight" {
  set_time_limit(120s)
  tab = open_farm(kept_for(0))
  tab.click("Guide")
  for words in [
    "40 workers and 200 crumbs",
    "three quarters",
    "12:00 until 18:00",
    "28°C and 50%",
  ] {
    expect tab.has_text(css("dialog"), words)
  }
}

test "the guide explains the shade, and lists its key" {
  set_time_limit(120s)
  tab = open_farm(kept_for(0))
  tab.click("Guide")
  for words in ["red film", "shaded beds first", "Take the shade"] {
    expect tab.has_text(css("dialog"), words)
  }
}

test "the page fits a phone" {
  set_time_limit(120s)
  tab = open_farm(kept_for(3))
  tab.resize(360, 740)
  expect not tab.overflows_horizontally(css("html"))
  tab.click("Moisture")
  tab.click("Painted ant")
  tab.click("Paint the youngest worker")
  expect not tab.overflows_horizontally(css("html"))
}

test "on a phone, all four tools are in one row, and none is cut short" {
  set_time_limit(120s)
  tab = open_farm(kept_for(0))
  width = each(390, 320)
  tab.resize(width, 800)
  tab.click("Shade")
  expect tab.texts(css(".tools button")) == ["Water", "Seeds", "Paint", "Shade"]
  buttons = tab.bounding_boxes(css(".tools button"))
  expect buttons.all(button => button.y == buttons[0].y and button.x + button.width < F64(width))
  for label in ["Water", "Seeds", "Paint", "Shade"] { expect not tab.overflows_horizontally(label) }
  expect not tab.overflows_horizontally(css("html"))
}

test "in a small window, the tools and the lenses still share a row" {
  set_time_limit(120s)
  tab = open_farm(kept_for(0))
  (width, height) = each((960, 700), (1280, 560))
  tab.resize(width, height)
  expect tab.bounding_box("Shade").y == tab.bounding_box("Traffic").y
}

test "on a phone, no button covers any of the picture" {
  set_time_limit(120s)
  tab = open_farm(kept_for(0))
  (width, height) = each((390, 800), (930, 430))
  tab.resize(width, height)
  picture = tab.bounding_box(css("canvas"))
  expect tab.is_visible("Zoom in")
  for button in tab.bounding_boxes(css("button")) {
    expect button.y >= picture.y + picture.height
      or button.y + button.height <= picture.y
      or button.x >= picture.x + picture.width
  }
}

data Phone { tab: BrowserTab, width: F64, height: F64 }

fn Phone.new(saved: Farm, width: Int, height: Int) -> Phone {
  Phone {
    tab: open_farm(saved, screen: :phone(width, height)),
    width: F64(width),
    height: F64(height),
  }
}

fn Phone.has_in_view(self, box: BoundingBox) -> Bool {
  0.0 <= box.x <= @width - box.width and 0.0 <= box.y <= @height - box.height
}

fn Phone.shows(self, target: Str) -> Bool {
  @tab.bounding_boxes(target).all(box => @has_in_view(box))
}

// These are shares of the screen's width and height.
fn Phone.swipe(self, across: F64, from: F64, to: F64) {
  page = @tab.bounding_box(css("body"))
  @tab.finger_down(css("body"), across * @width, from * @height - page.y)
  @tab.finger_move(css("body"), across * @width, to * @height - page.y)
  @tab.finger_up()
}

test "a phone that's held sideways shows the whole picture with the tools, and seeds can be sown" {
  set_time_limit(120s)
  (width, height) = each((667, 375), (568, 320), (740, 360), (844, 390))
  phone = Phone(Farm(1), width, height)
  tab = phone.tab
  expect phone.shows(css("canvas")) and phone.shows(css(".tools button"))
  expect tab.bounding_box(css("canvas")).height >= 0.75 * phone.height
  tab.tap("Seeds")
  tab.tap(css("canvas"))
  expect seeds_outside(tab) == "8"
}

test "on any sideways phone, zoomed in or not, swipes anywhere reach every control and use no tool" {
  set_time_limit(5m)

  // A swipe that began on the lamp would drag it.
  var farm = Farm(1)
  farm.move_lamp(Lamp { column: 0, lowering: 0 })
  (width, height) = each((667, 375), (568, 320), (740, 360), (844, 390), (932, 430), (720, 540))
  phone = Phone(farm, width, height)
  (tab, controls) = (phone.tab, css("button, input"))
  saved = stored_save(tab)
  for is_zoomed in [false, true] {
    if is_zoomed {
      tab.tap("Zoom in")
      tab.tap("Seeds")
    }

    for across in [0.3, 0.85] {
      var unseen = Set.of(List.filled_by(tab.bounding_boxes(controls).size, i => i))
      for _ in 0..6 {
        for i, box in tab.bounding_boxes(controls) {
          if phone.has_in_view(box) { _ = unseen.swap_remove(i) }
        }

        phone.swipe(across, 0.8, 0.2)
      }

      expect unseen.is_empty() and not phone.shows("Pause")
      for _ in 0..6 { phone.swipe(across, 0.2, 0.8) }
      expect phone.shows("Pause") and not tab.overflows_horizontally(css("html"))
    }
  }

  expect stored_save(tab) == saved
}

test "on a sideways phone, the lamp and a zoomed picture can be dragged, and pinching zooms" {
  set_time_limit(120s)
  (width, height) = each((568, 320), (844, 390))
  tab = open_farm(Farm(1), screen: :phone(width, height))
  (canvas, picture) = (css("canvas"), tab.bounding_box(css("canvas")))

  // This begins straight upward, as a swipe would.
  (x, y) = pixel_of(tab, 32.5, -4.4)
  tab.finger_down(canvas, x, y)
  tab.finger_move(canvas, x, y - 30.0)
  (new_x, new_y) = pixel_of(tab, 60.5, -2.0)
  tab.finger_move(canvas, new_x, new_y)
  tab.finger_up()
  expect lamp_sliders(tab) == ("60", "5")

  (across, down) = (picture.width / 2.0, picture.height / 2.0)
  tab.finger_down(canvas, across, down - 30.0, finger: 1)
  tab.finger_down(canvas, across, down + 30.0, finger: 2)
  tab.finger_move(canvas, across, down - 60.0, finger: 1)
  tab.finger_move(canvas, across, down + 60.0, finger: 2)
  for finger in [1, 2] { tab.finger_up(finger: finger) }
  expect tab.is_enabled("Zoom out")

  // That has doubled its size, so the bottom of the scene stops a drag with row 41 in the middle.
  tab.finger_down(canvas, across, 1.8 * down)
  tab.finger_move(canvas, across, 0.2 * down)
  tab.finger_up()
  tab.hover(canvas)
  expect tab.has_text(css(".probe"), "48%") and tab.bounding_box(canvas) == picture
}

test "a finger moves the lamp by tapping or dragging a slider, but not by swiping across it" {
  set_time_limit(120s)
  phone = Phone(Farm(1), 667, 375)
  tab = phone.tab
  while not phone.shows("Slide the lamp") { phone.swipe(0.85, 0.8, 0.4) }
  (slider, saved) = (tab.bounding_box("Slide the lamp"), stored_save(tab))
  (near_end, middle) = (slider.width - 2.0, slider.height / 2.0)
  tab.finger_down("Slide the lamp", near_end, middle)
  tab.finger_move("Slide the lamp", near_end, middle - 60.0)
  tab.finger_up()
  expect tab.value("Slide the lamp") == "32" and stored_save(tab) == saved

  tab.tap("Lower the lamp")
  tab.finger_down("Slide the lamp", 2.0, middle)
  tab.finger_move("Slide the lamp", near_end, middle)
  expect stored_save(tab).contains(`"column":83,"lowering":5`)
  tab.finger_up()
  expect lamp_sliders(tab) == ("83", "5")
}

test "random clicks, keys and reloads break nothing" {
  set_time_limit(120s)
  tab = open_farm(kept_for(4))
  tab.run_random_steps(30)
  expect tab.count(css("canvas")) == 1
}
