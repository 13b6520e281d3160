// What the page tests share. Positions in the picture are in cells, as they are in the rules.
import test_tabs { BrowserTab, TestColor, css, open_blank_tab, wait }
import ./keeper { Speed }
import ./picture/pen { center_of }
import ./rules/farm { Farm }
import ./rules/grid { Cell }

// Opens the page on a farm that has been saved, and lets it draw.
pub fn open_farm(saved: Farm, speed: Speed = :paused) -> BrowserTab {
  tab = open_blank_tab()
  tab.store(:local, "farm", keeper.as_saved(saved, speed))
  tab.visit("/")
  tab.set_frame_rate(4)
  wait(600ms)
  tab
}

// The scene is 92 cells wide, and the glass begins 4 cells in and 10 cells down.
pub fn pixel_of(tab: BrowserTab, x: F64, y: F64) -> (F64, F64) {
  scale = tab.bounding_box(css("canvas")).width / 92.0
  ((x + 4.0) * scale, (y + 10.0) * scale)
}

pub fn color_at(tab: BrowserTab, x: F64, y: F64) -> TestColor {
  (across, down) = pixel_of(tab, x, y)
  tab.color_at(css("canvas"), across, down)
}

pub fn brightness_at(tab: BrowserTab, x: F64, y: F64) -> Int {
  color = color_at(tab, x, y)
  (color.r + color.g + color.b) / 3
}

// This is for an empty part of the nest, seen through no lens.
pub fn is_under_film(tab: BrowserTab, cell: Cell) -> Bool {
  center = center_of(cell)
  color = color_at(tab, center.x, center.y)
  color.r > 2 * color.g + 20
}

pub fn point_at(tab: BrowserTab, x: F64, y: F64) {
  (across, down) = pixel_of(tab, x, y)
  tab.point_at(css("canvas"), across, down)
}

pub fn tap(tab: BrowserTab, x: F64, y: F64) {
  point_at(tab, x, y)
  tab.pointer_down()
  tab.pointer_up()
}
