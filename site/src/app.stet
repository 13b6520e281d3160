// An ant farm to keep. The rules are in rules/, the drawing is in picture/, and the page is here.
import icons { Icon }
import widgets/dialog
import widgets/shortcuts
import widgets/tabs
import widgets/toasts
import widgets/tooltips
import ./ant_panel { AntPanel }
import ./camera
import ./colony_panel { ColonyPanel }
import ./controls { Toolbar }
import ./glass { Glass }
import ./guide { Guide }
import ./keeper
import ./paint { Panel }
import ./playhead { Speed }
import ./rules/adviser
import ./rules/calendar
import ./rules/farm { Farm }
import ./timekeeper
import ./windows
import ./words

// Another window may have moved the farm on, and may replace it at any moment. So a tool is used
// only on the latest farm, which is then saved at once.
claim never uses Farm.move_lamp except [keeper.move_lamp]
claim never uses Farm.drip except [keeper.drip]
claim never uses Farm.scatter_seeds except [keeper.scatter_seeds]
claim never uses Farm.paint except [keeper.paint]
claim never uses Farm.shade except [keeper.shade]

claim before Farm.move_lamp(_) { windows.take_up_latest called }
claim before Farm.drip(_) { windows.take_up_latest called }
claim before Farm.scatter_seeds(_) { windows.take_up_latest called }
claim before Farm.paint(_) { windows.take_up_latest called }
claim before Farm.shade(_) { windows.take_up_latest called }

action offer_new_farm() {
  skip if running

  detail = "This colony, its nest and its painted ants will be gone for good."
  if await dialog.confirm(
    "Start a new farm?",
    detail: detail,
    accept: "Start over",
    is_destructive: true,
  ) {
    keeper.start_over()
    camera.set_following(false)
  }
}

view Page() {
  var keys = shortcuts.Listener()
  var shows_guide = false

  <main
    class="dark"
    on.keydown={if @keys.press(event, guide.commands) is some(choice) { guide.make(choice) }}
  >
    <header>
      <h1>"Ants Between Glass"</h1>
      <Timepiece/>
      <div class="extras">
        <button
          class="ghost icon"
          aria-label="Guide"
          data-tip="Guide"
          on.click={@shows_guide = true}
        >
          <Icon name={icons.book_open}/>
        </button>
        <button
          class="ghost icon"
          aria-label="New farm"
          data-tip="New farm"
          on.click={offer_new_farm()}
        >
          <Icon name={icons.rotate_ccw}/>
        </button>
      </div>
    </header>
    <div class="stage">
      <Glass/>
      <Toolbar/>
    </div>
    <aside>
      <Advice/>
      <tabs.Tabs
        id="panels"
        aria-label="Panels"
        items={Panel.all}
        selected={paint.panel}
        on.select={paint.turn_to(value)}
      >
        view label(panel) { {panel.label} }
      </tabs.Tabs>
      <tabs.Panel id="panels">
        match paint.panel {
          :colony => <ColonyPanel/>
          :painted_ant => <AntPanel/>
        }
      </tabs.Panel>
    </aside>
    if @shows_guide { <Guide on.close={@shows_guide = false}/> }
    <dialog.ConfirmDialog/>
    <toasts.ToastList/>
    <tooltips.Tooltips/>
  </main>
}

view Timepiece() {
  live now = keeper.farm.world.now

  if timekeeper.ticks_on_hold is some(ticks) {
    <p class="backlog badge">{words.time_to_catch_up(ticks)}</p>
  }
  <p class="clock">
    <Icon name={if calendar.daylight(@now) >= 50 { icons.sun } else { icons.moon }}/>
    {calendar.date(@now)}
  </p>
  <div class="segmented" role="group" aria-label="Speed">
    for speed in Speed.all {
      <button
        aria-label={speed.label}
        aria-pressed={timekeeper.speed == speed}
        on.click={timekeeper.set_speed(speed)}
      >
        if speed == :paused { <Icon name={icons.pause}/> } else { {speed.label} }
      </button>
    }
  </div>
}

view Advice() {
  var situation = adviser.situation(keeper.farm)

  // The farm can change many times a second, and the advice has to stay long enough to be read.
  task reconsider {
    loop {
      await sleep(3s)
      @situation = adviser.situation(keeper.farm)
    }
  }

  // But word of starving larvae or an unfed queen doesn't wait.
  task own_up {
    run while adviser.hides_hunger(@situation, keeper.farm)

    @situation = adviser.situation(keeper.farm)
  }

  <p class="advice">{words.advice(@situation, keeper.farm.world.climate.lamp)}</p>
}
