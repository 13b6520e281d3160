# Ants Between Glass

An ant farm to keep in your browser. One queen digs into a box of colored sand and raises workers,
who dig more room wherever they feel crowded, bring in seeds, and carry eggs, larvae and cocoons to
wherever each is most comfortable. It's written in Stet, whose web pages are experimental, and it has
been tried only in Chromium.

    stet run --watch    # serves it at http://127.0.0.1:8080
    stet prove          # proves the claims
    stet test           # runs the tests, of which the page's need Chromium

## Keeping it

- **Water, Seeds and Paint** are your tools. Pick one and tap the glass, or aim with the arrow keys
  and press Enter.
- **Drag the lamp.** Lower it and the nurses take the brood down, and raise it and they bring it up.
- **Paint a worker** to see what she's doing, which needs she has met and every job that she has
  had. Follow zooms in and stays with her. The stories of the last twelve who died are kept.
- **Warmth, Moisture and Traffic** color the sand by who would like it, or show the worn routes.

A day takes a minute at 1×, and the first workers hatch after about one. A worker lives for 16 to 20
days. The farm is saved in the browser, and unless it's paused it lives through up to three days
while you're away. Neglect slows the brood but never kills it, and the queen can always raise five
workers from her own body. Digging ends at about 650 grains, when the mound is nearly full.

## Its rules

**Every grain dug out is being carried or has been put down somewhere.** It's proved, for each color
and every state that a farm can reach, that the grains lying in the box and those in the jaws of
living ants add up to what was poured. A saved farm that doesn't add up is refused. That diggers do
get their grains to the mound, and never shut the door, is only tested.

**A nurse moves a larva only to a reachable place that suits it better.** These are proved, for eggs
and cocoons too:
- In an ant's turn, brood gets a new bed only where she's standing, and only if it's strictly more
  comfortable there than in its old bed, as the two are at that moment. Contented brood never does.
- An ant steps only to an open cell beside her, unless she's climbing out from under a grain.
- A nurse who goes to fretful brood lifts it only when she has a walkable route to a better place.
  The search for routes isn't proved, so each route is checked on every call.

That nurses do find the better places, and turn back if the lamp moves while they walk, is only
tested. So are the figures for warmth and moisture that comfort is judged by.

**Ants choose jobs from needs that they have personally encountered.** It's proved that a new mind
knows of no needs, and that after her turn, any need that an ant remembers or is working on is one
that she knew before, or has just sensed within three cells. It's also proved that a worker who is
choosing takes some job, whatever her age, once a need has become as urgent as it can be. That the
needs she senses are real, that walls hide them, and that the young nurse and the old forage, are
only tested. Once she has a job, she knows her way round the nest, its beds and its granary.

The rest is only tested, including the shape of the nest, the trails, saving, and what the page
shows.

## The code

- site/src/rules/ is the simulation, with no vars or views. Start at farm.stet and ant.stet.
- site/src/picture/ draws it on the canvas.
- site/src/ has the page. keeper.stet holds and saves the farm, and hand.stet takes your input.

The page uses Stet's look, icons, dialog, toasts, tabs, tooltips and shortcuts, with extra/gestures
and the rules and buttons of extra/zoomable. It leaves the `Zoomable` view itself, because the canvas
has to be drawn again at each scale to stay sharp, and a drag may be meant for the lamp. It leaves
extra/data_table, because it shows only a few fixed figures and no table.
