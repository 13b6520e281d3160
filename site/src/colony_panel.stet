// The figures for the whole colony.
import ./controls { LampSliders }
import ./keeper
import ./rules/brood { Stage }
import ./rules/census
import ./rules/flight
import ./rules/mind { Job }
import ./story
import ./words

// Those who are off duty have none.
const jobs: List<Job?> = [Job.nursing, Job.digging, Job.foraging, none]

pub view ColonyPanel() {
  <Workers/>
  <Brood/>
  <LampSliders/>
  if keeper.farm.world.queen.last_royal_egg is not none { <Royals/> }
  <Nest/>
}

view Workers() {
  <section class="workers">
    <h2>{keeper.farm.worker_count().with_noun("worker", "workers")}</h2>
    <div class="ribbon" aria-hidden="true">
      for i, job in jobs key i {
        <span
          class={words.job_class(job)}
          style.flex-grow={census.workers_doing(keeper.farm, job)}
        ></span>
      }
    </div>
    <ul class="legend">
      for i, job in jobs key i {
        <li class={words.job_class(job)}>
          "{words.job_label(job)} " <b>"{census.workers_doing(keeper.farm, job)}"</b>
        </li>
      }
    </ul>
  </section>
}

view Brood() {
  <section class="brood">
    <h2>"Brood"</h2>
    <ul>
      for stage in Stage.all {
        report = census.brood_report(keeper.farm, stage)
        <li class="stage-{stage.name}">
          <div>
            <b>{report.count.with_noun(stage.name, words.plural(stage))}</b>
            <small>"best at {words.liking(stage)}"</small>
          </div>
          if report.count > 0 {
            <span class="mood mood-{report.commonest?.name else "content"}">
              {words.mood(report)}
            </span>
          }
        </li>
      }
    </ul>
  </section>
}

view Royals() {
  <section class="royals">
    <h2>"Royals"</h2>
    <dl class="figures">
      <div><dt>"Winged queens waiting"</dt><dd>"{keeper.farm.world.winged.size}"</dd></div>
      <div><dt>"Flown"</dt><dd>"{keeper.farm.flown}"</dd></div>
      <div>
        <dt>"At the door"</dt><dd>{words.weather(flight.door_conditions(keeper.farm.world))}</dd>
      </div>
    </dl>
    <ul>
      for royal in census.royals(keeper.farm) {
        <li>
          <b>{story.name(royal.id)}</b>
          <small>{royal.stage?.name else "winged"}</small>
          <span class="mood" class.mood-content={royal.upbringing.earns_wings()}>
            "{royal.upbringing.share()}% content"
          </span>
        </li>
      }
    </ul>
  </section>
}

view Nest() {
  live sand = census.sand_report(keeper.farm)

  <section class="nest">
    <h2>"Nest"</h2>
    <dl class="figures">
      <div><dt>"Chambers"</dt><dd>"{census.chamber_count(keeper.farm)}"</dd></div>
      <div><dt>"Seeds outside"</dt><dd>"{keeper.farm.world.larder.seeds.size}"</dd></div>
      <div><dt>"Crumbs stored"</dt><dd>"{keeper.farm.world.larder.stored()}"</dd></div>
      <div><dt>"Grains dug"</dt><dd>"{@sand.dug}"</dd></div>
      <div><dt>"On the mound"</dt><dd>"{@sand.on_mound}"</dd></div>
      <div><dt>"Being carried"</dt><dd>"{@sand.carried}"</dd></div>
    </dl>
  </section>
}
