import random
import test_tabs { BrowserTab, css, wait }
import ./rules/calendar
import ./rules/farm { Farm }
import ./shelf { Visit }
import ./visitor {
  clock, last_visit, messages, open_farm, open_window, save_of, small_window, store_save,
}

with test_tabs

test "a day takes a minute, and a reload loses none of it" {
  set_time_limit(120s)
  tab = open_farm(Farm(1), speed: :normal)
  wait(68s)
  expect clock(tab) == "Day 2, 11:00"
  tab.reload()
  expect clock(tab) == "Day 2, 11:00"
}

test "a paused farm waits, even between visits, and at 10× a day takes six seconds" {
  set_time_limit(120s)
  tab = open_farm(Farm(1))
  tab.hide()
  wait(5h)
  tab.show()
  tab.reload()
  wait(1s)
  expect clock(tab) == "Day 1, 08:00"
  tab.click("10×")
  wait(6s)
  tab.click("Pause")
  wait(3s)
  expect clock(tab) == "Day 2, 08:00"
}

test "the farm carries on while the tab is hidden, for three days at most" {
  set_time_limit(120s)
  tab = open_farm(Farm(1), speed: :normal)
  tab.hide()
  wait(1m)
  tab.show()
  wait(5s)
  expect clock(tab).starts_with("Day 2,")
  tab.hide()
  wait(5h)
  tab.show()
  wait(5s)
  expect clock(tab).starts_with("Day 5,")
  expect messages(tab).contains("While you were away, 3 days passed.")
}

test "a reload while the farm is catching up loses none of the days that it missed" {
  set_time_limit(120s)
  tab = open_farm(Farm(1), speed: :normal)
  tab.hide()
  wait(5h)
  tab.show()
  wait(600ms)
  tab.reload()
  wait(5s)
  expect clock(tab).starts_with("Day 4,")
  expect messages(tab).contains("While you were away, 3 days passed.")
}

test "Pause stops the catching up, and keeps the days that are left" {
  set_time_limit(120s)
  tab = open_farm(Farm(1), speed: :normal)
  tab.hide()
  wait(5h)
  tab.show()
  wait(600ms)
  tab.click("Pause")
  stopped = clock(tab)
  expect "Day 1, 08:00" < stopped < "Day 4"
  expect tab.texts(css(".backlog")) == ["2 days to catch up"]
  wait(2s)
  tab.hide()
  wait(1h)
  tab.show()
  tab.reload()
  wait(1s)
  expect clock(tab) == stopped
  (pace, is_in_another_tab) = each(("1×", false), ("3×", true))
  later = if is_in_another_tab { open_window() } else { tab }
  if is_in_another_tab { tab.hide() }
  later.click(pace)
  wait(5s)
  expect clock(later).starts_with("Day 4,")
  expect messages(later).contains("While you were away, 3 days passed.")
}

type Interruption = reload | glance_away | other_tab_saves

// Each takes six seconds.
fn interrupt(tab: BrowserTab, how: Interruption) {
  tab.hide()
  wait(6s)
  if how == :other_tab_saves {
    other = open_window()
    other.click("1×")
    other.close()
  }

  tab.show()
  if how == :reload { tab.reload() }
}

test "however the catching up is interrupted, the farm keeps pace with the clock" {
  set_time_limit(120s)
  tab = open_farm(Farm(1), speed: :normal)
  tab.hide()
  wait(60s)
  tab.show()
  for how in [each(Interruption.all), each(Interruption.all)] {
    wait(300ms)
    interrupt(tab, how)
  }

  // That makes 77 seconds, which is a day and nearly seven hours.
  wait(3800ms)
  expect clock(tab) == "Day 2, 14:00"
}

// Only watching lets a frame be drawn, so the next move may come before the page has had one.
type Move = watch | pause | play | reload | switch_tabs | glance_away | stay_away

// How many seconds the keeper has spent away from a running farm, and how many watching one.
data Tally { is_paused: Bool = false, away: F64 = 0.0, watched: F64 = 0.0 }

// The first of the tabs is the one that's showing.
fn make_move(move: Move, edit tabs: [BrowserTab], edit tally: Tally) {
  tab = tabs[0]
  match move {
    :watch => {
      shown = clock(tab)
      wait(250ms)
      if tally.is_paused { expect clock(tab) == shown } else { tally.watched += 0.25 }
    }
    :pause | :play => {
      tally.is_paused = move == :pause
      tab.click(if tally.is_paused { "Pause" } else { "1×" })
    }
    :reload => tab.reload()
    :switch_tabs => {
      tab.hide()
      tabs.swap(0, 1)
      tabs[0].show()
    }
    :glance_away | :stay_away => {
      seconds = if move == :glance_away { 3 } else { 20 }
      tab.hide()
      wait(seconds * 1s)
      tab.show()
      if not tally.is_paused { tally.away += F64(seconds) }
    }
  }
}

test "however I pause, reload or switch tabs, the farm gets the time that it missed, just once" {
  set_time_limit(5m)
  var rng = random.new(each(1..=4))
  var tabs = [open_farm(Farm(1), screen: small_window), open_window(screen: small_window)]
  tabs[1].hide()

  // No round has absences enough to reach the limit of three days.
  for _ in 0..4 {
    var tally = Tally {}
    start = last_visit(tabs[0]).farm.world.now
    moves = [Move.play] + List.filled_by(7, _ => Move.all[rng.below(Move.all.size)]) + [Move.play]
    for move in moves { make_move(move, edit tabs, edit tally) }
    while last_visit(tabs[0]).backlog is not none or not tally.is_paused {
      for move in [Move.play, :watch, :pause] { make_move(move, edit tabs, edit tally) }
    }

    // Time that's spent watching it catch up doesn't count, and nor does part of a tick.
    lived = F64(last_visit(tabs[0]).farm.world.now - start) / 8.0
    expect tally.away - 0.25 <= lived <= tally.away + tally.watched + 0.25
  }
}

test "an absence counts by the speed that it had, however soon another is chosen" {
  set_time_limit(120s)
  (pace, day) = each((Speed.normal, "Day 4,"), (Speed.paused, "Day 1,"))
  tab = open_farm(Farm(1), speed: pace)
  tab.hide()
  wait(10m)
  tab.show()
  if pace == :normal { tab.click("Pause") }
  tab.click("1×")
  wait(3750ms)
  expect clock(tab).starts_with(day)
}

test "even a glance at another tab costs the farm no time" {
  set_time_limit(120s)
  tab = open_farm(Farm(1), speed: :normal)
  tab.hide()
  wait(4s)
  tab.show()
  wait(1500ms)

  // That makes six seconds, which is nearly two and a half hours.
  expect clock(tab) == "Day 1, 10:00"
}

test "a new farm gets none of the days that the old one missed" {
  set_time_limit(120s)
  tab = open_farm(Farm(1), speed: :normal)
  tab.hide()
  wait(10m)
  tab.show()
  if each(true, false) {
    wait(600ms)
    tab.click("Pause")
  }

  tab.click("New farm")
  tab.click("Start over")
  wait(1s)
  expect clock(tab) == "Day 1, 08:00"
}

test "a paused farm shows how much it has to catch up, until it's given a speed" {
  set_time_limit(120s)
  (ticks, shown) = each(
    (55 * calendar.hour, "2 days to catch up"),
    (5 * calendar.hour, "5 hours to catch up"),
    (calendar.hour - 1, "Less than an hour to catch up"),
  )
  tab = open_farm(Farm(1))
  expect tab.count(css(".backlog")) == 0
  missed = Backlog { ticks, before: census.progress(Farm(1)) }
  visit = Visit { farm: Farm(1), speed: :paused, ended: Clock.now(), backlog: missed }
  store_save(tab, save_of(visit))
  wait(1s)
  expect tab.texts(css(".backlog")) == [shown]
  tab.reload()
  expect tab.texts(css(".backlog")) == [shown]
  tab.click("3×")
  expect tab.count(css(".backlog")) == 0
  wait(3s)
  tab.click("Pause")
  expect tab.count(css(".backlog")) == 0
}
