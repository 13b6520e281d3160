# Ants Between Glass

An ant farm to keep in your browser. One queen digs into a box of colored sand and raises workers,
who dig more room wherever they feel crowded, bring in seeds, and carry eggs, larvae and cocoons to
wherever each is most comfortable. It's written in Stet, whose web pages are experimental, and it has
been tried only in Chromium.

    stet run --watch    # serves it at http://127.0.0.1:8080
    stet prove          # proves the claims
    stet test           # runs the tests, of which the page's need Chromium

## Keeping it

- **Water, Seeds, Paint and Shade** are your tools. Pick one and tap the glass, or aim with the arrow
  keys and press Enter. When you're zoomed in, drag the picture, or move it with Shift and the arrow keys.
- **On a phone that's held sideways,** down to 568 by 320, the tools are beside the whole picture. A swipe
  scrolls the page, unless it begins on the lamp, or on a zoomed picture that can still move that way. It
  never uses a tool, and a swipe up or down across one of the lamp's sliders doesn't move that.
- **A drop soaks in where you tap,** or falls to the sand if that's in the air. It never falls below the
  surface, so one that's let go above the door soaks in at the door.
- **Drag the lamp.** Lower it and the nurses take the brood down, and raise it and they bring it up.
- **Paint a worker** to see what she's doing, which needs she has met and the jobs that she has
  had. Follow zooms in and stays with her. The stories of the last twelve who died or flew are kept.
- **Her story and her ribbon** have every job that she kept at for an hour on end, even in vain, and
  any at which she got something done. Trips at one job make one line, unless another line or more than
  two days come between. Her counts have only what she got done. An older save's stories aren't filled in.
- **Warmth, Moisture and Traffic** color the sand and the chambers by who would like them, or show the
  worn routes.

A day takes a minute at 1×, and the first workers hatch after about one. A worker lives for 16 to 20
days. The farm is saved in the browser, and unless it's paused it lives through up to three days
while you're away. Those are played quickly when you come back. Neglect slows the brood but never
kills it, and the queen can always raise five workers from her own body. Digging ends at about 650
grains, when the mound is nearly full. The first royal egg comes after about three weeks.

## Winged queens

- **Royal eggs.** An egg is royal if, as it's laid, the colony has at least 40 workers and 200 crumbs
  stored, the last royal egg was at least two days ago, and royal brood and winged queens number fewer
  than eight. Royal brood is golden, and is fed and carried, and grows, like any other.
- **Care decides.** A royal emerges winged only if she was content for three quarters of the time since
  she was laid, and otherwise as a worker. Content means that her bed suits her and she isn't starving.
  While she's carried, the bed that she came from counts.
- **A winged queen** takes no job, makes no rounds, never dies and isn't counted as a worker, but she
  crowds a chamber. Two days after emerging, or after her last meal, she's hungry, and waits in the
  nearest chamber for one crumb. Workers answer that as they do a larva's hunger, and their rounds take
  her in while she's underground. She never starves, so she sends nobody out to forage.
- **The flight.** Each day, unless she's hungry, she sets off in time to be at the door by noon. The door
  is the top cell of the shaft. It's flying weather from 12:00 until 18:00, while the door is at least
  28°C and 50% damp, and she learns that only there. She then climbs to the top of the mound and takes
  off. If the weather fails or she gets hungry first, or 18:00 comes, she goes back down to a chamber.
  If the afternoon isn't over and she's fed, she comes up to wait again.
- **The page** lists the royal brood and the winged queens, each of whom keeps the share of contented
  time that she emerged with. It announces each emergence and each flight, except for the flights that
  "While you were away" will count. After an absence of under a day there's no such message, so those
  are announced. Announcements come two seconds apart, so that each can be read. A winged queen can
  be painted, and her story is kept when she flies.

## Shade

- **There's one piece of red film.** A tap in a chamber, or within two cells of one, covers the nearest,
  or takes the film off if that one has it. Any other tap changes nothing, and the page says so. Only the
  chambers that the Nest panel counts can be covered. A chamber is as much of it as has been dug, so the
  film grows with it. A diagonal step counts as one cell, and the nearest is judged in a straight line.
- **Nurses put shaded beds first,** ahead of beds that are nearer or would suit the brood better still.
  If none there will do, they choose as they would without the film. One who's on her way finishes her
  trip when the film moves.
- **The film is no reason to move brood.** A shaded bed has to be free, and enough better than the
  brood's own to be worth the move, like any other. So contented brood stays where it is, and brood that's
  uneasy in the shade is carried out when the only better beds are elsewhere. The film gathers some of the
  brood, and seldom all. The queen and the foragers ignore it.
- **It changes no warmth or moisture,** nor whether brood counts as content. It's saved with the farm,
  and new farms and older saves have none. Under Warmth and Moisture only its edge and tape are drawn,
  so the chamber keeps the colors of their bands.

## Its rules

A farm lives in ticks, twenty to its hour, and changes only by a tick or by your tools. It's proved that
the tools touch no ant, brood or sand, nor the count of flights, so what's proved of a tick holds for a
farm's whole life. It's also proved that the page tries to save the farm after each use of a tool.

The proofs below are about one farm, and don't cover how windows share it. What the page shows and draws,
and which cell or ant your tap lands on, are only tested.

**Every grain dug out is being carried or has been put down somewhere.** It's proved, for each color
and every state that a farm can reach, that the grains lying in the box and those in the jaws of
living ants add up to what was poured. That diggers do get their grains to the mound, and never shut
the door, is only tested.

**A nurse moves a larva only to a reachable place that suits it better.** These are proved of every
tick, for eggs and cocoons too:
- Brood gets a new bed only where a nurse stood holding it, and only if it's strictly more
  comfortable there than in its old bed, in the farm's own climate at that moment. Contented brood
  never does.
- A nurse lifts it only at its bed, and only when she has a walkable route to a better place. The
  search for routes isn't proved, so each route is checked on every call.
- Held brood is in the jaws of exactly one ant, whose errand is to tend it, and no ant holds any other.
- An ant steps only to an open cell beside her. If a grain is tipped on her, which can happen only
  above the surface, she climbs straight up. No ant or brood is ever inside the sand below it.
- No brood is lost, except as a cocoon becomes an ant, and none appears but the queen's next egg.

That nurses do find the better places, put brood down in good time, and turn back if the lamp moves
while they walk, is only tested. So are the figures for warmth and moisture, and how they're weighed
to say which of two uncomfortable beds is the better.

**At most one chamber is shaded, and only you move the film.** A farm has room to name just one. These
are proved:
- No tick and no other tool moves the film.
- A tap moves it or takes it off just when it's within two cells of the dug part of a counted chamber,
  and it changes nothing else in the box. So it changes no warmth or moisture, nor who's content.
- A nurse chooses among the free beds that are worth the move and that she finds a way to. If any of
  them is shaded, she chooses a shaded one. Beyond that she goes by comfort and distance alone.

That the film's chamber is one of the nest's is checked as the nest changes, and as a save is read.
These are only tested:
- that a tap finds the nearest chamber, and which beds count as free or as shaded;
- that a nurse sets off for the bed that she chose, finishes her trip and overfills no bed;
- that the climate goes on as it would without the film;
- that a farm that's never shaded lives as it did before there was a film. nest.tests expects the
  earlier figures after 40 days.

**A drop never falls below the surface.** It's proved, for any sand and any tap, that a drop goes straight
down through air until it meets sand or is in the mouth of a hole, and that one below the surface stays
where it's tapped. That the page wets that cell, and by how much, is only tested.

**Ants choose jobs from needs that they have personally encountered.** It's proved that a worker
hatches knowing of no needs, and that after a tick, any need that an ant remembers or is working on
is one that she knew before, or has just sensed within three cells. It's also proved that a worker
who is choosing takes some job, whatever her age, once a need has become as urgent as it can be. Each
need that she can sense is proved to be where there's a hungry mouth, brood, an ant, marked sand or a
seed's column, as its kind requires. That the brood is fretful or the ants crowded, which cells a
wall hides, and that the young nurse and the old forage, are only tested.

**No job leads a worker to a need that she hasn't met,** but she knows these things from afar:
- Once she has a job, she knows her way round the nest, its beds and its granary, and can find the
  queen by her scent if she has met her. A winged queen is looked for where she was met.
- To relieve a crowd, she joins any digging within 15 cells of it.
- She can tell that the brood she met has stopped fretting, or that a famine is over.
- When it's her turn to make a round (see below), she knows where all the brood, queens and diggings are.

It's proved that a job sends a worker with empty jaws only to the need that she met, to something that
she can sense, to the granary, to digging within 15 cells of her crowd, or in a famine to a column
that's drawn by chance. It's also proved that she carries a grain only to a place above the surface,
and a crumb only to the granary, the mouth that she met or something that she can sense. That a need she
hasn't met has no say in her choice among those places, or in her strolls, is only tested: errands.tests
puts her in two worlds that differ only in such needs, and expects the same steps in both.

**Workers of every age change jobs when a need that they have met goes unmet.** Left to choose, those
under 5 days old nurse, those of 11 days or more forage, and the rest dig.
- A need is unmet once a larva or any queen has waited 8 hours for a meal, brood has fretted for 8, or
  nobody has touched the seeds outside or the digging for 12. Hunger calls for a nurse. Starvation
  also calls for foragers, but only while the granary is bare, and then the seeds outside count as
  having waited just as long.
- A worker who senses an unmet need takes it up once her errand is over, ahead of the job that she
  likes. She keeps a line of them in mind, with the last of each kind that she met or put off, and they
  take turns. If she can't help yet, as when there's no food to serve, that one is due again in about
  three hours.
- Every six hours, one worker is due to make a round of the brood, the queens and the diggings, so that
  somebody meets the needs in the back chambers. Rounds don't go outside.

These are proved:
- Each ant has one turn in every tick, and nothing else changes her mind or her body.
- A larva, the queen or a winged queen who has waited 8 hours for a meal is there to be sensed as an
  unmet need, unless it's being carried.
- Each kind of unmet need within three cells of a worker, with no sand between, joins her line, and stays
  until she works on that kind.
- A worker of any age who has no errand sets to work on the first in her line that's due, unless she
  hesitates in that turn.
- One that she can't help yet goes back in her line, for three hours at most. Each hour brings it an
  hour nearer to due, unless she's working on that kind again already.

So it's proved that she takes a need up, but only tested that she then sees to it and doesn't drop it,
and how soon. Counting how long a need has waited, when needs other than hunger count as unmet, and that
she hesitates in only one turn of eight, are only tested too. rescue.tests neglects a dozen farms of each
kind, and expects:
- in a small colony, a meal for the larvae and the queen within a day of the first crumb;
- in a large one, a meal for most larvae within two days and for all within four, or half of them
  carried from a hot lamp within two;
- and in one that's well kept, that the young and the old spend four fifths of their working time at
  their own jobs.

ages.tests draws colonies of a single age, and expects every need to be seen to within three days.

There are two limits to this:
- **A colony that has collapsed is slow to rescue.** The one day above is for a colony that never grew. If a
  large one has starved down to five workers, the queen usually waits three to seven days after the first
  crumb is stored, and some larvae wait over four.
- **Rounds break off in a famine,** as workers keep leaving them to look for food. Needs in the back chambers
  can then go unmet for weeks. In one starved farm, brood fretted for 17 days on end.

**Only royal brood that was content for three quarters of its time becomes a winged queen.** These are
proved:
- An egg is royal just when the rule above says so, given the numbers of workers and crumbs. Counting
  those is only tested.
- A royal's time starts when she's laid. Each tick adds one to it, and adds one to her contented time
  just when her bed suits her and she isn't starving. Ordinary brood never becomes royal.
- She emerges winged just when that comes to three quarters, and no ant gains or loses wings later.
- A winged queen never has a job or a round.

When a larva counts as starving is only tested, and so is that care makes the difference.
upbringing.tests keeps eight farms well and eight on seeds alone, for 60 days each.

**Every winged queen is in the box, or is counted once as flown.** It's proved that after each tick,
each one is either still there or among those who took off, and that the count goes up by just those.

**A winged queen leaves only by taking off from above the surface, fed, in flying weather.** That's
proved of every tick, where fed means that her last meal, or her emerging, was under two days ago. It's
also proved that her turn consults the weather only while she's at the door or on a climb that began
there. Recording her meals, that each takes one crumb, that she does get to the door by noon and fly,
and that she goes back down, are only tested.

**The advice never says that the colony is doing well while half or more of the larvae are starving,
or the queen has waited a day for a meal.** That's proved of the advice at the moment that it's chosen,
and so are these:
- It says that the larvae are waiting to be fed just when half or more are starving and there's food stored.
- It says so of the queen only when she has waited a day and there's food stored.

The rest is only tested, including which larvae count as starving, and counting the queen's wait. Word of
the queen takes the place only of "doing well" or of word of a flight, and if the granary is bare it's
about seeds instead. The page chooses its advice every three seconds, and at once if the old advice would
hide such hunger.

**Word that a winged queen is ready to fly takes the place of "doing well".** It's proved that the
advice that's chosen is never "doing well" while one is fed and the door is too dry or cool, and that
she's said to be ready only then. That goes by the door as it is now, at any hour. That all other
advice keeps its place is only tested.

**The advice allows for the lamp's limits and for deep sand.** When the lamp can go no further up or
down, it says only to slide it. Wet cocoons are said to be too deep if half or more of the too-wet ones
lie where even unwatered sand is too damp for them, which is from 20 cells down. As in the Brood
panel, one counts as too wet if that's the worst thing about its bed. This is only tested.

**The paint follows one ant for life.** It's proved that no two living ants share an id, and that a
tick leaves the paint where it is unless its wearer has gone, whose story is then the first of those
kept. It's also proved that a story is dropped only to make room for a thirteenth, that no other tool
moves the paint, that no worker dies before she's 16 days old, and that no queen ever does.

**A worker's story has every job that she kept at for an hour.** That's only tested, and so is that it has
all of her deeds. diary.tests follows every worker of nine farms, fed and unfed, through each tick of three
weeks, and holds her story and her ribbon to what the Colony panel counts her as.

**No two workers of one farm ever have the same name.** There are 50 names, and one that comes round
again takes a number, in the order that the eggs were laid: Clover, Clover the 2nd, Clover the 3rd.
It's proved that no id is given out twice, and that different ids have different names. The numbering,
and that the page shows it, are only tested.

**No window turns the farm back, or loses what you did in another.** The farm is saved every ten seconds
and at each change. In between, a small bookmark says how far it has been played.
- A window plays up to the bookmark when it opens or comes into view, at each frame, and before it does
  anything for you. One that was away doesn't announce again what happened in those ticks.
- A save that arrives a moment late is played forward to where the window had got. If it brings a use of a
  tool, those ticks are played again with that in them. A save that lacks your latest change, or is of a farm
  that you've replaced, is written over.
- Windows share the farm through the browser's storage, so they can't while that's full or blocked. A
  window that's still running an older release doesn't follow these rules, and its saves are taken as they are.

It's proved that a window tries to take up the latest farm before each use of a tool. The rest is only
tested. keeper.tests draws turns in three windows, and expects the farm that one window would have made.

**However you pause, reload or switch tabs, a farm gets the time that it missed, and only once.** An
absence counts at 1×, however short it is, and no more than three days are ever waiting to be played.
Pause stops the catching up, and shows and keeps what's left, through reloads and in other tabs. Any
other speed plays it, and then "While you were away" covers the whole absence, if that came to a day
or more. Time spent paused adds nothing, and a new farm drops what's left. All this is only tested.

**A damaged save is refused,** and the page says so and starts a new farm. Each save is checked as
it's read, and it's proved that every farm that the rules can reach meets these checks:
- Every color of sand has a total, and adds up to it.
- Nurses and held brood match, and whatever an ant carries goes with her errand.
- No ant or brood is inside the sand below the surface, or has an id that's shared or not yet given out.
- The queen comes first, any paint is on another ant in the box, and neither the clock nor the count of
  flights is below zero.
- Each winged queen was content for three quarters of her time, has no job or round, and has a last meal.
- An ant's line has at most one unmet need of each kind, put off for three hours at most.
- No brood's growth is below zero or runs backward, a seed has one to six crumbs, and no pile is empty.

That a farm reads back as it was saved, and that the first release's saves still open, is only
tested. Other figures are taken as they're saved, unless one is beyond a million million, which would
take centuries of play. That no figure within those limits can stop the page is only tested.

The rest is only tested, including the shape of the nest and the trails.
watch.tests also looks for a broken rule in every tick of one colony's first 143 days, through a full
mound, a famine and its relief, of four colonies that are never fed, of a month in which a well-kept
one raises winged queens and sends them off, and of ten days in which the film is moved about.

## The code

- site/src/rules/ is the simulation, with no vars or views. Start at farm.stet and ant.stet, which
  have the main claims. conduct.stet defines the terms that a farm's claims use, and flight.stet has
  a winged queen's day.
- site/src/picture/ draws it on the canvas.
- site/src/ has the page. keeper.stet holds and saves the farm, and hand.stet takes your input.

The page uses Stet's look, icons, dialog, toasts, tabs, tooltips and shortcuts, with extra/gestures
and the rules and buttons of extra/zoomable. It leaves the `Zoomable` view itself, because the canvas
has to be drawn again at each scale to stay sharp, and a drag may be meant for the lamp. It leaves
extra/data_table, because it shows only a few fixed figures, and a list of at most eight royals that
has nothing to sort, search or page through.
