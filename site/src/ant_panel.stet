// The life of the painted ant, and of those who wore the paint before her.
import ./camera
import ./keeper
import ./rules/ant { Ant }
import ./rules/calendar
import ./rules/flight { Wings }
import ./rules/mind { Need, most_urgency }
import ./rules/work { Deed }
import ./story
import ./tools
import ./words { job_class }

pub view AntPanel() {
  if keeper.farm.painted_ant() is some(ant) {
    <Portrait ant={ant}/>
    if ant.is_worker() { <WorkingLife worker={ant}/> }
  } else {
    <Invitation/>
  }
  if not keeper.farm.past_lives.is_empty() { <PastLives/> }
}

view Invitation() {
  <section>
    <h2>"Follow one life"</h2>
    <p>
      "Take the paint and tap a worker, or start with the one who has the most life ahead of her."
    </p>
    if keeper.farm.youngest_worker() is some(youngest) {
      <button class="primary" on.click={tools.use(:dab(youngest))}>
        "Paint the youngest worker"
      </button>
    } else {
      <p class="muted">"No workers have hatched yet."</p>
    }
  </section>
}

view Portrait(ant: Ant) {
  live now = keeper.farm.world.now

  <section class="portrait">
    <header>
      <h2>"{story.name(ant.id)}, {story.span(ant.age(@now))} old"</h2>
      <label>
        <input
          type="checkbox"
          role="switch"
          checked={camera.is_following}
          on.change={camera.set_following(checked)}
        />
        "Follow"
      </label>
    </header>
    <p class="activity {job_class(ant.mind.job())}">{story.activity(ant, keeper.farm.world)}</p>
    if ant.wings is some(wings) {
      <WingedLife born={ant.born} wings={wings}/>
    } else {
      <Career worker={ant} until={@now}/>
    }
  </section>
}

view WorkingLife(worker: Ant) {
  <section>
    <h3>"Needs that she has met"</h3>
    <ul class="memories">
      for need in Need.all {
        urgency = worker.mind.urgency(need) else continue
        <li class={job_class(need.job)}>
          {story.need_label(need)}
          <span class="ribbon">
            <span style.width="{100 * urgency / most_urgency}%"></span>
          </span>
        </li>
      }
      if Need.all.all(need => worker.mind.urgency(need) is none) {
        <li class="muted">"None lately"</li>
      }
    </ul>
  </section>
  <section>
    <h3>"Her working life"</h3>
    <Journal worker={worker}/>
  </section>
}

// Her whole life as a ribbon that's colored by her jobs, and all that she has done in it.
view Career(worker: Ant, until: Int) {
  <div class="ribbon career" aria-hidden="true">
    for i, period in worker.diary.periods(worker.born, until) key i {
      <span class={job_class(period.job)} style.flex-grow={period.ticks}></span>
    }
    <span style.flex-grow={max(worker.lifespan() - worker.age(until), 0)}></span>
  </div>
  <dl class="figures">
    for deed in Deed.all {
      <div><dt>{story.deed_label(deed)}</dt><dd>"{worker.diary.count(deed)}"</dd></div>
    }
  </dl>
}

view Journal(worker: Ant) {
  <ol
    class="journal"
    tabindex="0"
    aria-label="{story.name(worker.id)}'s jobs, with the latest first"
  >
    for stint in worker.diary.stints.reversed() key stint.since {
      <li class={job_class(stint.need.job)}>
        <small>"Day {calendar.day_number(stint.since)} "</small>
        "Met {story.need_label(stint.need)}, and went {stint.need.job.name}."
      </li>
    }
    <li class="job-idle">
      <small>"Day {calendar.day_number(worker.born)} "</small>"Left her cocoon."
    </li>
  </ol>
}

// A winged queen has no jobs to tell of.
view WingedLife(born: Int, wings: Wings, flew: Int? = none) {
  <ol class="journal">
    if flew is some(tick) {
      <li class="job-idle">
        <small>"Day {calendar.day_number(tick)} "</small>"Climbed the mound, and flew."
      </li>
    }
    <li class="job-idle">
      <small>"Day {calendar.day_number(born)} "</small>
      "Left her cocoon with wings, having been content for {wings.upbringing.share()}% of her time."
    </li>
  </ol>
}

view PastLives() {
  <section class="past-lives">
    <h3>"Remembered"</h3>
    for life in keeper.farm.past_lives key life.ant.id {
      <details name="lives">
        <summary>{story.epitaph(life)}</summary>
        <section>
          if life.ant.wings is some(wings) {
            <WingedLife born={life.ant.born} wings={wings} flew={life.ended}/>
          } else {
            <Career worker={life.ant} until={life.ended}/>
            <Journal worker={life.ant}/>
          }
        </section>
      </details>
    }
  </section>
}
