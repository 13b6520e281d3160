// What comes of a turn that's spent on a job.

pub type Deed = dug_a_grain | gathered_a_crumb | served_a_meal | moved_brood | licked_brood

pub type Outcome = underway | done(Deed) | nothing_to_do

pub fn underway_if(has_set_off: Bool) -> Outcome {
  if has_set_off { :underway } else { :nothing_to_do }
}
