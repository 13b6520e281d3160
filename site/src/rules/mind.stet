// How an ant chooses her job. A mind can't see the world. It knows only the needs that she has met.
import json { Json }
import ./grid { Cell }

pub type Job = nursing | digging | foraging
pub Job is Json

pub table Need  | job: Job {
  hungry_mouth  | :nursing
  fretful_brood | :nursing
  crowding      | :digging
  open_face     | :digging
  loose_seed    | :foraging
  famine        | :foraging
}

pub Need is Json

// A founding queen has a temperament of her own, and a worker's comes with her age.
pub type Temperament = founding | young | grown | elderly

pub const most_urgency = 240
pub type Urgency = Int where 0 <= it <= most_urgency

const urgency_per_meeting = 3

// How urgent a need has to feel before she'll take up its job.
table threshold(temperament: Temperament, job: Job) -> Int {
  :founding | :digging  => 0
  :founding | _         => most_urgency
  :young    | :nursing  => 2
  :young    | :digging  => 120
  :young    | :foraging => 200
  :grown    | :digging  => 10
  :grown    | _         => 110
  :elderly  | :nursing  => 200
  :elderly  | :digging  => 120
  :elderly  | :foraging => 2
}

pub data Encounter is Json { need: Need, place: Cell }

// The last place where she met a need, and how much it weighs on her.
pub data Memory is Json { encounter: Encounter, urgency: Urgency }

pub type Mind {
  pub readonly memories: List<Memory> = [],
  // The job that she last took up, which she leans toward.
  pub readonly habit: Job? = none,
}

pub Mind is Json

pub fn Mind.new() -> Mind {
  claim result.memories.is_empty()

  Mind {}
}

pub fn Mind.remembers(self, encounter: Encounter) -> Bool {
  @memories.any(memory => memory.encounter == encounter)
}

// A need that she keeps on meeting is one that nobody has dealt with, so it weighs more each time.
pub fn Mind.meet(edit self, encounter: Encounter) {
  claim @remembers(encounter)
  claim every memory in @memories {
    memory.encounter == encounter or (old self).remembers(memory.encounter)
  }

  if @memories.find_where(memory => memory.encounter.need == encounter.need) is some(known) {
    urgency = min(@memories[known].urgency + urgency_per_meeting, most_urgency)
    @memories[known] = Memory { encounter, urgency }
  } else {
    @memories.push(Memory { encounter, urgency: urgency_per_meeting })
  }
}

pub fn Mind.forget(edit self, need: Need) {
  claim every memory in @memories { (old self).remembers(memory.encounter) }

  @memories.retain(memory => memory.encounter.need != need)
}

pub fn Mind.fade(edit self) {
  claim every memory in @memories { (old self).remembers(memory.encounter) }

  @memories = @memories
    .filter(memory => memory.urgency > 1)
    .map(memory => Memory { ..memory, urgency: memory.urgency * 9 / 10 })
}

// By how much a memory is more urgent than it takes to move her.
fn Mind.pull(self, memory: Memory, temperament: Temperament) -> Int {
  job = memory.encounter.need.job
  usual = threshold(temperament, job)
  memory.urgency - (if @habit == job { usual / 3 } else { usual })
}

// Picks the need that she'll work on next, or none if nothing is pressing enough.
pub fn Mind.choose(edit self, temperament: Temperament) -> Encounter? {
  claim if result is some(chosen) { @remembers(chosen) and @habit == chosen.need.job }
  claim @memories == old @memories

  // No worker stands idle beside a need that has gone unmet, whatever her age.
  claim if temperament != :founding and @memories.any(memory => memory.urgency == most_urgency) {
    result is not none
  }

  strongest = try @memories.max_by(memory => @pull(memory, temperament))
  if @pull(strongest, temperament) <= 0 { return none }
  @habit = strongest.encounter.need.job
  strongest.encounter
}
