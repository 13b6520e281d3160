// What comes of a turn that's spent on a job.
import json { Json }

pub type Deed = dug_a_grain | gathered_a_crumb | served_a_meal | moved_brood | licked_brood
pub Deed is Json

// `not_yet` means that the need is still there, but she can't help it just now.
pub type Outcome = underway | done(Deed) | not_yet | nothing_to_do

pub fn underway_if(has_set_off: Bool) -> Outcome {
  if has_set_off { :underway } else { :nothing_to_do }
}
