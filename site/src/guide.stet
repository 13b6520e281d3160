// A short guide to keeping ants, and the keys that work the page.
import widgets/dialog
import widgets/shortcuts { Command }
import ./keeper
import ./playhead { Speed }
import ./timekeeper
import ./tools { Tool }

pub type Choice = tool(Tool) | speed(Speed)

pub const commands: List<Command<Choice>> = [
  Command { id: :tool(:water), label: "Take the water", keys: "w" },
  Command { id: :tool(:seeds), label: "Take the seeds", keys: "s" },
  Command { id: :tool(:paint), label: "Take the paint", keys: "p" },
  Command { id: :tool(:shade), label: "Take the shade", keys: "d" },
  Command { id: :speed(:paused), label: "Stop time", keys: "0" },
  Command { id: :speed(:normal), label: "A day a minute", keys: "1" },
  Command { id: :speed(:brisk), label: "Three times as fast", keys: "2" },
  Command { id: :speed(:racing), label: "Ten times as fast", keys: "3" },
]

pub fn make(choice: Choice) {
  match choice {
    :tool(tool) => tools.pick_up(tool)
    :speed(speed) => timekeeper.set_speed(speed)
  }
}

pub view Guide(on.close) {
  <dialog.Dialog class="guide" aria-label="How to keep ants" on.close={on.close()}>
    <header>
      <h2>"How to keep ants"</h2>
      <button type="button" on.click={on.close()}>"Close"</button>
    </header>
    <p>
      <b>"You make the weather. "</b>
      "Eggs like it mild and damp, larvae warmer, and cocoons warm and dry. Move the lamp or drip "
      "water, and nurses carry each one to a better bed, if they can reach one. Contented brood "
      "grows fastest."
    </p>
    <p>
      <b>"Shade picks the nursery. "</b>
      "Tap a chamber to cover it with red film, another to move the film, or the same one to take it "
      "off. A nurse who's moving brood tries the shaded beds first, if they're free and suit it "
      "better than its own. The film changes no warmth or moisture, and contented brood stays where "
      "it is, so keep the nursery comfortable and the brood will gather over time."
    </p>
    <p>
      <b>"Nobody gives orders. "</b>
      "An ant knows only the needs that she has met herself. Pale young ants lean toward nursing, "
      "grown ones toward digging, and dark old ones toward foraging. A need that has gone unmet "
      "for hours will move any of them who comes across it."
    </p>
    <p>
      <b>"Crowds dig. "</b>
      "When a chamber is too full, they widen it or tunnel out to a new one, until the mound has "
      "no room for more. Its colors tell you how deep they've gone."
    </p>
    <p>
      <b>"Care earns wings. "</b>
      "With 40 workers and 200 crumbs stored, the queen lays a golden royal egg every two days, "
      "until royal brood and winged queens number eight. A royal emerges with wings only if she "
      "was content for three quarters of her time, in a bed that suited her and not starving. "
      "Otherwise she's a worker. The Colony panel shows how each is doing."
    </p>
    <p>
      <b>"Queens fly after warm rain. "</b>
      "A winged queen does no work and never dies, but wants a crumb every two days. Unless she's "
      "hungry, she waits at the door each day from 12:00 until 18:00. Drip water beside it and "
      "bring the lamp near. While it's at least 28°C and 50% damp, she climbs the mound and flies, "
      "but she turns back if the weather fails first. Paint her, and her story is kept."
    </p>
    <p>
      <b>"Come back soon. "</b>
      "Your farm is kept in this browser. Unless it's paused, it lives through up to three of its "
      "days while you're away, and tells you how many queens flew. Without seeds it dwindles, but "
      "it never dies out."
    </p>
    <p>
      <b>"Without a mouse. "</b>
      "Tab to the glass, aim with the arrow keys and press Enter. When you're zoomed in, Shift and "
      "the arrow keys move the picture."
    </p>
    <shortcuts.Sheet commands={commands}/>
  </dialog.Dialog>
}
