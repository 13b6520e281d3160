// How well a royal is cared for as brood, which decides whether she has wings.
import json { Json }

// How many ticks have passed since she was laid, and in how many of them she was content.
pub data Upbringing is Json { ticks: Int = 0, content: Int = 0 } where 0 <= content <= ticks

pub fn Upbringing.after_a_tick(self, is_content: Bool) -> Upbringing {
  Upbringing { ticks: @ticks + 1, content: @content + Int(is_content) }
}

pub fn Upbringing.earns_wings(self) -> Bool { 4 * @content >= 3 * @ticks }

// The percentage of her time that she was content, rounded down. It starts out full.
pub fn Upbringing.share(self) -> Int {
  // The share that the page shows never disagrees with how she emerges.
  claim 0 <= result <= 100 and (result >= 75) == @earns_wings()

  if @ticks == 0 { 100 } else { 100 * @content / @ticks }
}

expect Upbringing { ticks: 1000, content: 749 }.share() == 74
expect Upbringing { ticks: 1000, content: 750 }.share() == 75
