// How the page puts the farm into words.
import ./rules/adviser { Situation }
import ./rules/brood { Complaint, Stage }
import ./rules/calendar
import ./rules/census { BroodReport, Progress }
import ./rules/climate { Conditions, Lamp, Lowering }
import ./rules/flight
import ./rules/mind { Job }
import ./story

pub table job_label(job: Job?) -> Str {
  some(:nursing)  => "Nursing"
  some(:digging)  => "Digging"
  some(:foraging) => "Foraging"
  none            => "Off duty"
}

// The class that gives a job its color in style.css.
pub table job_class(job: Job?) -> Literal {
  some(:nursing)  => "job-nursing"
  some(:digging)  => "job-digging"
  some(:foraging) => "job-foraging"
  none            => "job-idle"
}

pub table plural(stage: Stage) -> Str {
  :egg    => "eggs"
  :larva  => "larvae"
  :cocoon => "cocoons"
}

pub fn liking(stage: Stage) -> Text {
  "{stage.coolest}–{stage.warmest}°C, {stage.driest}–{stage.dampest}% damp"
}

pub fn weather(conditions: Conditions) -> Text {
  "{conditions.warmth / 10}.{conditions.warmth % 10}°C, {conditions.moisture}% damp"
}

pub fn reading(conditions: Conditions) -> Text {
  figures = weather(conditions)
  suited = Stage.all.filter(stage => brood.complaint(stage, conditions) is none)
  if suited.is_empty() { return figures }
  "{figures}: good for {suited.map(stage => plural(stage)).join(" and ")}"
}

pub fn mood(report: BroodReport) -> Text {
  complaint = report.commonest else return "content"
  if report.content == 0 { "too {complaint.name}" } else { "some too {complaint.name}" }
}

pub fn news(before: Progress, after: Progress) -> Text {
  raised = (after.workers_raised - before.workers_raised).with_noun("worker", "workers")
  dug = (after.grains_dug - before.grains_dug).with_noun("grain", "grains")
  opened = after.chambers - before.chambers
  flights = after.flights - before.flights
  "While you were away, {story.span(after.now - before.now)} passed. "
    + "The colony raised {raised} and dug {dug}."
    + (if opened > 0 { " It has {opened.with_noun("new chamber", "new chambers")}." } else { "" })
    + (if flights > 0 {
      " {flights.with_noun("winged queen", "winged queens")} flew."
    } else {
      ""
    })
}

pub fn time_to_catch_up(ticks: Int) -> Text {
  "{if ticks < calendar.hour { "Less than an hour" } else { story.span(ticks) }} to catch up"
}

pub fn advice(situation: Situation, lamp: Lamp) -> Text {
  match situation {
    :waiting_to_be_fed =>
      "The larvae are waiting to be fed. There's food stored, and a worker has to bring it to them."
    :queen_digging => "Your queen is digging her first chamber. Drip a little water beside it for her eggs, or press 10× to hurry her."
    :first_brood => "She has laid her first eggs. Scatter some seeds, ready for the workers who'll hatch from them."
    :out_of_food => "There's no food left. Scatter some seeds, or the larvae will stop growing."
    :seeds_waiting | :queen_waiting_for_seeds =>
      "The nest is hungry, but there are seeds outside. Someone has to come across them."
    :moving_brood => "The nurses are carrying brood to beds that suit it better."
    :uneasy(stage, complaint) =>
      "The {plural(stage)} are too {complaint.name}. {remedy(complaint, lamp.lowering)}"
    :cocoons_too_deep => "The cocoons are too deep, where the sand never dries. Keep a higher chamber dry and at {Stage.cocoon.coolest}–{Stage.cocoon.warmest}°C, and the nurses will carry them up."
    :queen_waiting => "The queen is waiting to be fed, and lays few eggs until she is."
    :ready_to_fly => "A winged queen is ready to fly. Drip water beside the door, and keep it at {flight.coolest}°C or more for the afternoon."
    :thriving => "The colony is doing well. Move the lamp up or down, and watch the nurses answer."
  }
}

table remedy(complaint: Complaint, lowering: Lowering) -> Str {
  :cold | climate.lowest_lamp => "Slide the lamp toward them."
  :cold | _                   => "Lower the lamp, or slide it toward them."
  :hot  | 0                   => "Slide the lamp away from them."
  :hot  | _                   => "Raise the lamp, or slide it away from them."
  :dry  | _                   => "Drip some water on the sand around them."
  :wet  | _                   => "Let the sand dry, which is quickest under the lamp."
}
