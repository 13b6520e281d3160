import test_tabs { open_tab, wait }
import ./visitor { brightness_at }

with test_tabs

test "the queen's shaft shows in the picture once she has dug it" {
  tab = open_tab("/")
  tab.set_frame_rate(4)
  wait(1s)
  expect brightness_at(tab, 42.5, 17.5) > 150
  wait(60s)
  expect brightness_at(tab, 42.5, 17.5) < 90 and brightness_at(tab, 46.5, 17.5) > 150
}
