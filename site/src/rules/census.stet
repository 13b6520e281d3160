// The figures that the page shows about a farm.
import json { Json }
import ./brood { Complaint, Stage }
import ./farm { Farm }
import ./mind { Job }
import ./upbringing { Upbringing }

pub fn workers_doing(farm: Farm, job: Job?) -> Int {
  farm.ants.count(ant => ant.is_worker() and ant.mind.job() == job)
}

// `commonest` is the complaint that most of the uneasy ones have.
pub data BroodReport { count: Int, content: Int, commonest: Complaint? }

pub fn brood_report(farm: Farm, stage: Stage) -> BroodReport {
  world = farm.world
  beds = world.brood.filter(young => young.stage == stage).map(young => young.bed)
  complaints = beds.filter_map(bed => brood.complaint(stage, world.climate.at(bed, world.now)))
  BroodReport {
    count: beds.size,
    content: beds.size - complaints.size,
    commonest: complaints.max_by(complaint => complaints.count(other => other == complaint)),
  }
}

// `stage` is none once she has her wings.
pub data Royal { key id: Int, stage: Stage?, upbringing: Upbringing }

// The winged queens in the box, and then the royal brood.
pub fn royals(farm: Farm) -> List<Royal> {
  winged = farm.ants.filter_map(ant => {
    Royal { id: ant.id, stage: none, upbringing: (try ant.wings).upbringing }
  })

  winged + farm.world.brood.filter_map(young => {
    Royal { id: young.id, stage: young.stage, upbringing: try young.upbringing }
  })
}

// These three are counted separately, so anyone can see that they add up.
pub data SandReport { dug: Int, on_mound: Int, carried: Int }

pub fn sand_report(farm: Farm) -> SandReport {
  ground = farm.world.ground
  SandReport {
    dug: ground.hollow_size(),
    on_mound: ground.mound_size(),
    carried: farm.ants.count(ant => ant.body.grain() is not none),
  }
}

pub fn chamber_count(farm: Farm) -> Int { farm.world.nest.dug_chambers(farm.world.ground).size }

// Totals since the queen arrived. Two of these tell what happened in between.
pub data Progress is Json {
  now: Int,
  workers_raised: Int,
  grains_dug: Int,
  chambers: Int,
  flights: Int = 0,
}

pub fn progress(farm: Farm) -> Progress {
  emerged = farm.world.queen.eggs_laid - farm.world.brood.size
  Progress {
    now: farm.world.now,
    workers_raised: emerged - farm.world.winged.size - farm.flown,
    grains_dug: sand_report(farm).dug,
    chambers: chamber_count(farm),
    flights: farm.flown,
  }
}
