// How an ant chooses her job. A mind can't see the world. It knows only the needs that she has met.
import json { Json }
import ./grid { Cell }

pub type Job = nursing | digging | foraging
pub Job is Json

pub table Need  | job: Job {
  hungry_mouth  | :nursing
  fretful_brood | :nursing
  crowding      | :digging
  open_face     | :digging
  loose_seed    | :foraging
  famine        | :foraging
}

pub Need is Json

// A queen is founding until she has workers, and then regal. A worker's comes with her age.
pub type Temperament = founding | regal | young | grown | elderly

pub const most_urgency = 240
pub type Urgency = Int where 0 <= it <= most_urgency

const urgency_per_meeting = 3

// How urgent a need has to feel before she'll take up its job.
table threshold(temperament: Temperament, job: Job) -> Int {
  :founding | :digging  => 0
  :founding | _         => most_urgency
  :regal    | _         => 3 * most_urgency
  :young    | :nursing  => 2
  :young    | :digging  => 120
  :young    | :foraging => 200
  :grown    | :digging  => 10
  :grown    | _         => 110
  :elderly  | :nursing  => 200
  :elderly  | :digging  => 120
  :elderly  | :foraging => 2
}

pub data Encounter is Json { need: Need, place: Cell }

// The last place where she met a need, and how much it weighs on her.
pub data Memory is Json { encounter: Encounter, urgency: Urgency }

pub type Mind {
  pub readonly memories: List<Memory> = [],
  // The need that she's working on.
  pub readonly errand: Encounter? = none,
  // The job that she last took up, which she leans toward.
  habit: Job? = none,
}
  // Meeting a need is the only way to learn of it.
  claim every method except [meet] {
    every encounter: Encounter {
      if @knows(encounter) { (old self).knows(encounter) }
    }
  }

pub Mind is Json

pub fn Mind.new() -> Mind {
  claim every encounter: Encounter { not result.knows(encounter) }

  Mind {}
}

pub fn Mind.job(self) -> Job? { @errand.map(errand => errand.need.job) }

pub fn Mind.knows(self, encounter: Encounter) -> Bool {
  @errand == encounter or @memories.any(memory => memory.encounter == encounter)
}

// A need that she keeps on meeting is one that nobody has dealt with, so it weighs more each time.
pub fn Mind.meet(edit self, encounter: Encounter) {
  claim @knows(encounter)
  claim every other: Encounter {
    if @knows(other) { other == encounter or (old self).knows(other) }
  }

  if @memories.find_where(memory => memory.encounter.need == encounter.need) is some(known) {
    urgency = min(@memories[known].urgency + urgency_per_meeting, most_urgency)
    @memories[known] = Memory { encounter, urgency }
  } else {
    @memories.push(Memory { encounter, urgency: urgency_per_meeting })
  }
}

// She remembers a need that she has worked on, and may go back to see if there's more to do.
pub fn Mind.finish_errand(edit self) { @errand = none }

// She has found nothing left to do, so she forgets the need until she meets it again.
pub fn Mind.drop_errand(edit self) {
  errand = @errand else return
  @memories.retain(memory => memory.encounter.need != errand.need)
  @errand = none
}

pub fn Mind.fade(edit self) {
  @memories = @memories
    .filter(memory => memory.urgency > 1)
    .map(memory => Memory { ..memory, urgency: memory.urgency * 9 / 10 })
}

// By how much a memory is more urgent than it takes to move her.
fn Mind.pull(self, memory: Memory, temperament: Temperament) -> Int {
  job = memory.encounter.need.job
  usual = threshold(temperament, job)
  memory.urgency - (if @habit == job { usual / 3 } else { usual })
}

// Takes up the most pressing need as her errand, if any is pressing enough.
pub fn Mind.choose_errand(edit self, temperament: Temperament) {
  // No worker stands idle beside a need that has gone unmet, whatever her age.
  claim if temperament is :young | :grown | :elderly
      and @memories.any(memory => memory.urgency == most_urgency) {
    @errand is not none
  }

  strongest = @memories.max_by(memory => @pull(memory, temperament)) else return
  if @pull(strongest, temperament) <= 0 { return }
  @habit = strongest.encounter.need.job
  @errand = strongest.encounter
}
