import test_tabs { becomes_true, open_tab, wait }
import ./visitor { brightness_at }

with test_tabs

test "the queen's shaft shows in the picture once she has dug it" {
  set_time_limit(120s)
  tab = open_tab("/")
  tab.set_frame_rate(4)
  wait(1s)
  expect brightness_at(tab, 42.5, 17.5) > 150
  wait(60s)
  expect brightness_at(tab, 46.5, 17.5) > 150

  // An ant may be passing that very spot.
  expect becomes_true(2s, () => brightness_at(tab, 42.5, 17.5) < 90)
}
