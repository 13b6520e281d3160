// How well a royal is cared for as brood, which decides whether she has wings.
import json { Json }

// How many ticks have passed since she was laid, and in how many of them she was content.
pub data Upbringing is Json { ticks: Int = 0, content: Int = 0 } where 0 <= content <= ticks

pub fn Upbringing.after_a_tick(self, is_content: Bool) -> Upbringing {
  Upbringing { ticks: @ticks + 1, content: @content + Int(is_content) }
}
