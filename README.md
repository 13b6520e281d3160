# Ants Between Glass

An ant farm to keep in your browser. One queen digs into a box of colored sand and raises workers,
who dig more room wherever they feel crowded, bring in seeds, and carry eggs, larvae and cocoons to
wherever each is most comfortable. It's written in Stet, whose web pages are experimental, and it has
been tried only in Chromium.

    stet run --watch    # serves it at http://127.0.0.1:8080
    stet prove          # proves the claims
    stet test           # runs the tests, of which the page's need Chromium

## Keeping it

- **Water, Seeds and Paint** are your tools. Pick one and tap the glass, or aim with the arrow keys
  and press Enter.
- **Drag the lamp.** Lower it and the nurses take the brood down, and raise it and they bring it up.
- **Paint a worker** to see what she's doing, which needs she has met and every job that she has
  had. Follow zooms in and stays with her. The stories of the last twelve who died are kept.
- **Warmth, Moisture and Traffic** color the sand by who would like it, or show the worn routes.

A day takes a minute at 1×, and the first workers hatch after about one. A worker lives for 16 to 20
days. The farm is saved in the browser, and unless it's paused it lives through up to three days
while you're away. Neglect slows the brood but never kills it, and the queen can always raise five
workers from her own body. Digging ends at about 650 grains, when the mound is nearly full.

## Its rules

**Every grain dug out is being carried or has been put down somewhere.** It's proved, for each color
and every state that a farm can reach, that the grains lying in the box and those in the jaws of
living ants add up to what was poured. A saved farm that doesn't add up is refused. That diggers do
get their grains to the mound, and never shut the door, is only tested.

**A nurse moves a larva only to a reachable place that suits it better.** These are proved, for eggs
and cocoons too:
- In an ant's turn, brood gets a new bed only where she's standing, and only if it's strictly more
  comfortable there than in its old bed, as the two are at that moment. Contented brood never does.
- An ant steps only to an open cell beside her, unless she's climbing out from under a grain.
- A nurse who goes to fretful brood lifts it only when she has a walkable route to a better place.
  The search for routes isn't proved, so each route is checked on every call.

That nurses do find the better places, and turn back if the lamp moves while they walk, is only
tested. So are the figures for warmth and moisture that comfort is judged by.

**Ants choose jobs from needs that they have personally encountered.** It's proved that a new mind
knows of no needs, and that after her turn, any need that an ant remembers or is working on is one
that she knew before, or has just sensed within three cells. It's also proved that a worker who is
choosing takes some job, whatever her age, once a need has become as urgent as it can be. That the
needs she senses are real, that walls hide them, and that the young nurse and the old forage, are
only tested. Once she has a job, she knows her way round the nest, its beds and its granary.

**Workers of every age change jobs when a need that they have met goes unmet.** Left to choose, those
under 5 days old nurse, those of 11 days or more forage, and the rest dig.
- A need is unmet once a larva or the queen has waited 8 hours for a meal, brood has fretted for 8, or
  nobody has touched the seeds outside or the digging for 12. Hunger calls for a nurse. Starvation
  also calls for foragers, but only while the granary is bare, and then the seeds outside count as
  having waited just as long.
- A worker who senses an unmet need takes it up once her errand is over, ahead of the job that she
  likes. She keeps the latest of each kind in mind, and the kinds take turns. If she can't help yet,
  as when there's no food to serve, she tries again in about three hours.
- Every six hours, one worker is due to make a round of the brood, the queen and the diggings, so that
  somebody meets the needs in the back chambers. Rounds don't go outside.

It's proved that an unmet need that she has met joins her line, that its kind keeps its place there
until she takes it up, and that a worker of any age who is choosing takes the first one that she
hasn't put off. When a need counts as unmet, that she notices it or comes back to it, and how soon
the work gets done, are only tested. rescue.tests neglects a dozen farms of each kind, and expects:
- in a small colony, a meal for the larvae and the queen within a day of the first crumb;
- in a large one, a meal for most larvae within two days and for all within four, or half of them
  carried from a hot lamp within two;
- and in one that's well kept, that the young and the old spend four fifths of their working time at
  their own jobs.

ages.tests draws colonies of a single age, and expects every need to be seen to within three days.

**The advice never says that the colony is doing well while half or more of the larvae are starving.**
That's proved of the advice that's chosen for any farm, and so is that it says they're waiting to be
fed exactly when there's also food stored. Which larvae count as starving, the wording, and that the
page doesn't hold on to older advice at such a time, are only tested.

The rest is only tested, including the shape of the nest, the trails, saving, and what the page
shows.

## The code

- site/src/rules/ is the simulation, with no vars or views. Start at farm.stet and ant.stet.
- site/src/picture/ draws it on the canvas.
- site/src/ has the page. keeper.stet holds and saves the farm, and hand.stet takes your input.

The page uses Stet's look, icons, dialog, toasts, tabs, tooltips and shortcuts, with extra/gestures
and the rules and buttons of extra/zoomable. It leaves the `Zoomable` view itself, because the canvas
has to be drawn again at each scale to stay sharp, and a drag may be meant for the lamp. It leaves
extra/data_table, because it shows only a few fixed figures and no table.
