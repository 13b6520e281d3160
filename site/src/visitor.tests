// What the page tests share. Positions in the picture are in cells, as they are in the rules.
import json
import test_tabs { BrowserTab, TestColor, css, open_blank_tab, wait }
import time
import ./picture/pen { center_of }
import ./playhead { Speed }
import ./rules/farm { Farm }
import ./rules/grid { Cell }
import ./shelf { Shelf, Visit }

pub type Screen = desktop | window(width: Int, height: Int) | phone(width: Int, height: Int)

// A small picture is quicker to draw.
pub const small_window: Screen = :window(360, 740)

// Opens the page in a new window of the same browser, having first stored any save that's given.
pub fn open_window(screen: Screen = :desktop, save: Text? = none) -> BrowserTab {
  tab = open_blank_tab()
  if screen is :phone(_, _) { tab.add_touch_screen() }
  if screen is :window(width, height) | :phone(width, height) { tab.resize(width, height) }
  if save is some(text) { store_save(tab, text) }
  tab.visit("/")
  tab.set_frame_rate(4)
  tab
}

// Opens the page on a farm that has been saved, and lets it draw.
pub fn open_farm(saved: Farm, speed: Speed = :paused, screen: Screen = :desktop) -> BrowserTab {
  tab = open_window(screen: screen, save: as_saved(saved, speed))
  wait(600ms)
  tab
}

pub fn save_of(visit: Visit) -> Text { json.encode(Shelf { last_visit: visit }) }

// What the browser would hold if this farm had been saved just as a test begins.
pub fn as_saved(farm: Farm, speed: Speed) -> Text {
  ended = time.parse("2027-03-01T09:00:00Z") else panic("that's a moment")
  save_of(Visit { farm, speed, ended })
}

pub fn stored_save(tab: BrowserTab) -> Text {
  tab.stored(:local, "farm") else panic("nothing has been saved")
}

pub fn last_visit(tab: BrowserTab) -> Visit {
  json.decode<Shelf>(stored_save(tab)).last_visit else panic("that has no farm")
}

// A page that's open takes this for another window's save.
pub fn store_save(tab: BrowserTab, save: Str, is_heard: Bool = true) {
  tab.store(:local, "farm", save, is_heard: is_heard)
}

pub fn clock(tab: BrowserTab) -> Text { tab.texts(css(".clock")).join("") }

pub fn messages(tab: BrowserTab) -> Text { tab.texts(css(".toasts")).join("") }

// What a panel shows beside this label.
pub fn figure(tab: BrowserTab, label: Str) -> Text {
  [line] = tab.texts(css(".figures div", showing: label)) else panic("no one figure is {label}")
  line.strip_prefix("{label} ") else panic("that's only part of a label")
}

pub fn seeds_outside(tab: BrowserTab) -> Text { figure(tab, "Seeds outside") }

// The lamp's column, and how far it's lowered.
pub fn lamp_sliders(tab: BrowserTab) -> (Text, Text) {
  (tab.value("Slide the lamp"), tab.value("Lower the lamp"))
}

// The scene is 92 cells wide, and the glass begins 4 cells in and 10 cells down.
pub fn pixel_of(tab: BrowserTab, x: F64, y: F64) -> (F64, F64) {
  scale = tab.bounding_box(css("canvas")).width / 92.0
  ((x + 4.0) * scale, (y + 10.0) * scale)
}

pub fn color_at(tab: BrowserTab, x: F64, y: F64) -> TestColor {
  (across, down) = pixel_of(tab, x, y)
  tab.color_at(css("canvas"), across, down)
}

pub fn brightness_at(tab: BrowserTab, x: F64, y: F64) -> Int {
  color = color_at(tab, x, y)
  (color.r + color.g + color.b) / 3
}

// This is for an empty part of the nest, seen through no lens.
pub fn is_under_film(tab: BrowserTab, cell: Cell) -> Bool {
  center = center_of(cell)
  color = color_at(tab, center.x, center.y)
  color.r > 2 * color.g + 20
}

pub fn point_at(tab: BrowserTab, x: F64, y: F64) {
  (across, down) = pixel_of(tab, x, y)
  tab.point_at(css("canvas"), across, down)
}

pub fn tap(tab: BrowserTab, x: F64, y: F64) {
  point_at(tab, x, y)
  tab.pointer_down()
  tab.pointer_up()
}
