fn meet_often(edit mind: Mind, need: Need, times: Int) {
  for _ in 0..times { mind.meet(Encounter { need, place: 7 }) }
}

fn chosen_job(edit mind: Mind, temperament: Temperament) -> Job? {
  mind.finish_errand()
  mind.choose_errand(temperament)
  mind.job()
}

test "an ant who has met no need takes no job" {
  var mind = Mind()
  expect chosen_job(edit mind, each(Temperament.all)) is none
}

test "having met the same needs, the young nurse, the grown dig and the old forage" {
  (temperament, job) = each(
    (Temperament.young, Job.nursing),
    (Temperament.grown, Job.digging),
    (Temperament.elderly, Job.foraging),
  )
  var mind = Mind()
  for need in Need.all { meet_often(edit mind, need, 10) }
  expect chosen_job(edit mind, temperament) == job
}

test "an old forager turns nurse when she keeps meeting a hungry larva" {
  var mind = Mind()
  meet_often(edit mind, :loose_seed, 5)
  meet_often(edit mind, :hungry_mouth, 20)
  expect chosen_job(edit mind, :elderly) == Job.foraging
  meet_often(edit mind, :hungry_mouth, 60)
  expect chosen_job(edit mind, :elderly) == Job.nursing
}

test "a young nurse goes foraging when a famine drags on" {
  var mind = Mind()
  meet_often(edit mind, :famine, 20)
  expect chosen_job(edit mind, :young) is none
  meet_often(edit mind, :famine, 60)
  expect chosen_job(edit mind, :young) == Job.foraging
}

test "she remembers the last place where she met a need, until it fades" {
  var mind = Mind()
  meet_often(edit mind, :loose_seed, 100)
  mind.meet(Encounter { need: :loose_seed, place: 9 })
  mind.choose_errand(:elderly)
  expect mind.errand == Encounter { need: :loose_seed, place: 9 }
  for _ in 0..48 { mind.fade() }
  expect mind.memories.is_empty()
}

const worker_ages: List<Temperament> = [:young, :grown, :elderly]

fn unmet(need: Need) -> Encounter { Encounter { need, place: 9, is_unmet: true } }

test "one meeting with an unmet need outweighs all the rest, at any age" {
  (temperament, neglected) = (each(worker_ages), each(Need.all))
  var mind = Mind()
  mind.meet(unmet(neglected))
  for _ in 0..48 { mind.fade() }
  for need in Need.all { meet_often(edit mind, need, 100) }
  mind.choose_errand(temperament)
  expect mind.errand == unmet(neglected)
}

test "unmet needs that she goes on meeting take turns" {
  temperament = each(worker_ages)
  var mind = Mind(), jobs = List<Job?>()
  for _ in 0..4 {
    for need in [Need.famine, :hungry_mouth, :open_face] { mind.meet(unmet(need)) }
    jobs.push(chosen_job(edit mind, temperament))
  }

  expect jobs == [Job.foraging, Job.nursing, Job.digging, Job.foraging]
}

test "she comes back after three hours to an unmet need that she couldn't help" {
  var mind = Mind()
  mind.meet(unmet(:hungry_mouth))
  mind.choose_errand(:elderly)
  mind.put_off_errand()
  for _ in 0..3 {
    expect chosen_job(edit mind, :elderly) is none
    mind.fade()
  }

  expect chosen_job(edit mind, :elderly) == Job.nursing
}

test "the queen leaves an unmet need to her workers" {
  var mind = Mind()
  mind.meet(unmet(each(Need.all)))
  expect chosen_job(edit mind, :regal) is none
}

test "a forager who's making a round leaves her seeds, but stops for an unmet need" {
  var mind = Mind()
  meet_often(edit mind, :loose_seed, 60)
  expect chosen_job(edit mind, :elderly) == Job.foraging
  expect chosen_job(edit mind, :patrolling) is none
  mind.meet(unmet(:hungry_mouth))
  expect chosen_job(edit mind, :patrolling) == Job.nursing
}
