# Ants Between Glass

This is an ant farm to keep in your browser. One queen digs into a box of colored sand and raises
workers. They dig more room wherever they feel crowded, bring in seeds, and carry the brood (eggs, larvae
and cocoons) to wherever each is most comfortable. You supply seeds, water and a warm lamp, and come back
over many visits to see the nest grow, follow a painted ant through her life, and send off winged queens.

It's written in Stet, whose web pages are experimental, and it has been tried only in Chromium.

## Your first farm

1. Run this in the project's folder, and open http://127.0.0.1:8080.

       stet run --watch

   The queen starts to dig in the middle of the box. The top of her shaft is the door.
2. You have **Water** in hand. Tap the sand a little below the door and to its right. It darkens there.
3. Press **Seeds**, and tap the glass three times. The Colony panel shows 24 under "Seeds outside".
4. Press **10×**, and watch for a minute. The first workers hatch after about a day, and bring the seeds
   in. By day 11 there are about twenty of them. Press **1×**.
5. Drag the lamp down as far as it goes, or move the slider "Lower the lamp" to its right end. That makes
   the upper chambers too hot. Within half a minute, you'll see nurses pick up the brood and carry it to
   better beds, which are usually deeper. Raise the lamp, and they bring it back up.

From then on, give them seeds when they run out, and follow the advice above the panels. The first royal
egg comes after about three of the farm's weeks.

- **Paint** marks a worker or a winged queen. Her panel shows what she's doing, the needs that she has met
  and the jobs that she has had, and Follow zooms in and stays with her.
- **Shade** covers one chamber with red film, which the nurses favor.
- **Warmth** and **Moisture** color the sand and the chambers by who would like them, and **Traffic** shows
  the worn routes.
- **Without a pointer,** aim with the arrow keys and press Enter. To move a zoomed picture, drag it, or use
  Shift and the arrow keys. The page's Guide lists the other keys.

## The rules, and what's proved

Each rule is given once below. One that's under **Proved** holds for every farm, and `stet prove` checks
that. One that's under **Tested** is only tried on examples, by `stet test`. **Limits** say where a rule
stops. The first three rules are those of SPEC.md.

A farm lives in ticks, twenty to its hour, and changes only by a tick or by your tools. It's proved that
the tools touch no ant, brood or sand, nor the count of flights, so what's proved of a tick holds for a
farm's whole life. Nothing is proved about what the page shows and draws, or which cell or ant a tap lands
on. Those are tested.

### 1. Every grain dug out is being carried or has been put down somewhere

**Proved**
- For each color, the grains lying in the box and those in the jaws of living ants add up to what was poured.

**Tested**
- Diggers get their grains to the mound, and never shut the door.
- Digging ends at about 650 grains, when the mound is nearly full.

### 2. A nurse moves a larva only to a reachable place that suits it better

The same goes for eggs and cocoons.

**Proved**
- Brood gets a new bed only where a nurse stood holding it, and only if it's strictly more comfortable
  there than in its old bed at that moment. Contented brood never gets one.
- A nurse lifts it only at its bed, and only when she has a walkable route to a better place. The search
  for routes isn't proved, so each route is checked on every call.
- Held brood is in the jaws of exactly one ant, whose errand is to tend it, and no ant holds any other.
- An ant steps only to an open cell beside her. If a grain is tipped on her, which can happen only above
  the surface, she climbs straight up. No ant or brood is ever inside the sand below it.
- No brood is lost, however it's neglected, except as a cocoon becomes an ant. None appears but the
  queen's next egg.

**Tested**
- Nurses find the better places, put brood down in good time, overfill no bed, and turn back if the lamp
  moves while they walk.
- Warmth and moisture are worked out for each cell, and weighed to say which of two poor beds is the better.

### 3. Ants choose jobs from needs that they have personally encountered

**Proved**
- A worker hatches knowing of no needs. Any need that an ant remembers or is working on is one that she
  knew before, or has just sensed within three cells.
- Each need that she can sense is where there's a hungry mouth, brood, an ant, marked sand or a seed's
  column, as its kind requires.
- A job sends a worker with empty jaws only to the need that she met, to something that she can sense, to
  the granary, to digging within 15 cells of her crowd, or in a famine to a column that's drawn by chance.
- She carries a grain only to a place above the surface, and a crumb only to the granary, the mouth that
  she met or something that she can sense.

**Tested**
- The brood that she senses really is fretful, the ants are crowded, and a wall hides what's behind it.
- A need that she hasn't met has no say in her choice among those places, or in her strolls. errands.tests
  puts her in two worlds that differ only in such needs, and expects the same steps in both.

**Limits**
- Once she has a job, she knows her way round the nest, its beds and its granary. If she has met the queen
  she can find her by scent, though a winged queen is looked for where she was met.
- She can tell from afar that the brood she met has stopped fretting, or that a famine is over.
- On a round, she knows where all the brood, queens and diggings are.

### Workers of every age change jobs when a need goes unmet

A need is unmet once a larva or any queen has waited 8 hours for a meal, brood has fretted for 8, or nobody
has touched the seeds outside or the digging for 12. A worker keeps a line of the unmet needs that she has
come across, with the last of each kind that she met or put off, and they take turns.

**Proved**
- Each ant has one turn in every tick, and nothing else changes her mind or her body.
- Unmet hunger is there to be sensed, unless it's that of a larva who's being carried.
- Each kind of unmet need within three cells of a worker, with no sand between, joins her line, and stays
  until she works on that kind.
- A worker who has no errand sets to work on the first in her line that's due, ahead of the job that she
  likes, unless she hesitates in that turn. Nor does she choose to stay idle beside a need that's as urgent
  as it can be.
- One that she can't help yet, as when there's no food to serve, goes back in her line for three hours at
  most. Each hour brings it an hour nearer to due, unless she's working on that kind again already.

**Tested**
- Each wait is counted, and needs other than hunger become unmet at the times above.
- She hesitates in one turn of eight, and sees through a need that she takes up.
- Left to choose, those under 5 days old nurse, those of 11 days or more forage, and the rest dig. In a
  well-kept farm, the young and the old spend four fifths of their working time at their own jobs.
- Hunger calls for a nurse. Starvation also calls for foragers, but only while the granary is bare, and
  then the seeds outside count as having waited just as long.
- Every six hours, one worker is due to make a round of the brood, the queens and the diggings, so that
  somebody meets the needs in the back chambers. Rounds don't go outside.
- A colony whose workers are all of one age sees to every need within three days.
- Neglect slows the brood, and the queen can always raise five workers from her own body.
- In a neglected colony that never grew, the larvae and the queen have a meal within a day of the first
  crumb. In a large one, most larvae have a meal within two days and all within four, and half are carried
  from a hot lamp within two. rescue.tests tries a dozen farms of each kind.

**Limits**
- A colony that has collapsed is slow to rescue. If a large one has starved down to five workers, the queen
  usually waits three to seven days after the first crumb is stored, and some larvae wait over four.
- Rounds break off in a famine, as workers keep leaving them to look for food. Needs in the back chambers
  can then go unmet for weeks. In one starved farm, brood fretted for 17 days on end.

### Good care raises winged queens

**Proved**
- An egg is royal just when, as it's laid, the colony has at least 40 workers and 200 crumbs stored, the
  last royal egg was at least two days ago, and royal brood and winged queens number fewer than eight.
  Ordinary brood never becomes royal.
- A royal emerges winged just when she has been content for three quarters of the ticks since she was laid,
  and otherwise as a worker. Content means that her bed suits her and she isn't starving. While she's
  carried, the bed that she came from counts. No ant gains or loses wings later.
- A winged queen never has a job or a round. She's either in the box, or counted once as flown.
- She leaves only by taking off from above the surface, fed, in flying weather. Fed means that her last
  meal, or her emerging, was under two days ago. It's flying weather from 12:00 until 18:00, while the door
  is at least 28°C and 50% damp.
- Her turn consults the weather only while she's at the door, or on a climb that began there.

**Tested**
- The rules above are given the right numbers of workers and crumbs, and the right time of her last meal. A
  larva counts as starving once it has stopped growing for want of food.
- Royal brood is golden, and is fed and carried, and grows, like any other. Care makes the difference:
  upbringing.tests keeps eight farms well and eight on seeds alone, for 60 days each.
- A winged queen isn't counted as a worker, but she crowds a chamber.
- Once she's no longer fed she's hungry, and waits in the nearest chamber for one crumb. Workers answer that
  as they do a larva's hunger, and their rounds take her in while she's underground. She never starves, so
  she sends nobody out to forage.
- Each day that she's fed, she sets off in time to be at the door by noon, and in flying weather she climbs
  to the top of the mound and takes off. If the weather fails or she gets hungry first, or 18:00 comes, she
  goes back down to a chamber. If the afternoon isn't over and she's fed, she comes up to wait again.
- The page lists the royal brood and the winged queens, each of whom keeps the share of contented time that
  she emerged with.
- It announces each emergence and each flight, two seconds apart, except for the flights that "While you
  were away" will count.

### One chamber can be shaded

**Proved**
- There's one piece of red film, and no tick and no other tool moves it.
- A tap moves it just when it's within two cells of the dug part of a chamber that the Nest panel counts,
  where a diagonal step is one cell. If the chamber that it finds has the film, the tap takes it off. It
  changes nothing else in the box, so no warmth or moisture, nor who's content.
- A nurse chooses among the free beds that she finds a way to, and that are enough better than the brood's
  own to be worth the move. If any of them is shaded, she chooses a shaded one, even if others are nearer or
  better still. Beyond that she goes by comfort and distance alone.

**Tested**
- A tap finds the nearest chamber in a straight line. If it finds none, the page says so.
- The film covers as much of its chamber as has been dug, and so grows with it. That the chamber is one of
  the nest's is checked as the nest changes, and as a save is read.
- The right beds count as free and as shaded. A nurse sets off for the one that she chose, and finishes her
  trip if the film moves.
- The film is no reason to move brood, or to leave it where it's uneasy. So it gathers some of the brood,
  and seldom all. The queen, the foragers and the climate ignore it.
- It's saved with the farm, and new farms and older saves have none.
- Under Warmth and Moisture only its edge and tape are drawn, so the chamber keeps the colors of their bands.

### A drop never falls below the surface

**Proved**
- A drop goes straight down through air until it meets sand or is in the mouth of a hole, such as the door.
  One that's let go below the surface stays where it's tapped.

**Tested**
- The page wets the sand around that cell, by the right amount.

### The paint follows one ant for life

**Proved**
- No other tool moves the paint, and a tick leaves it where it is unless its wearer has died or flown. Her
  story is then the first of those kept, and a story is dropped only to make room for a thirteenth.
- No worker dies before she's 16 days old, and no queen ever does.
- No id is given out twice in one farm, and different ids have different names.

**Tested**
- A worker lives for up to 20 days.
- There are 50 names. One that comes round again takes a number, in the order that the eggs were laid, as in
  Clover, Clover the 2nd and Clover the 3rd.
- A worker's story and her ribbon have every job that she kept at for an hour on end, even in vain, and any
  at which she got something done. diary.tests holds them to what the Colony panel counts her as.
- Trips at one job make one line, unless another line or more than two days come between. Her counts have
  only what she got done. An older save's stories aren't filled in.

### The advice doesn't hide hunger

**Proved,** of the advice at the moment that it's chosen
- It never says that the colony is doing well while half or more of the larvae are starving, or the queen
  has waited a day for a meal.
- It says that the larvae are waiting to be fed just when half or more are starving and there's food stored.
  It says so of the queen only when she has waited a day and there's food stored.
- It never says "doing well" while a winged queen is fed and the door is too dry or cool, and only then does
  it say that she's ready to fly. That goes by the door as it is now, at any hour.

**Tested**
- The page chooses its advice every three seconds, and at once if the old advice would hide such hunger.
- Word of a flight takes the place only of "doing well", and word of the queen only of those two. If the
  granary is bare, word of her is about seeds instead.
- When the lamp can go no further up or down, the advice is only to slide it.
- Wet cocoons are said to be too deep if half or more of the too-wet ones lie where even unwatered sand is
  too damp for them, which is from 20 cells down. As in the Brood panel, one counts as too wet if that's the
  worst thing about its bed.

### A farm gets the time that it missed, and only once

**Tested**
- A day takes a minute at 1×. However you reload or switch tabs, an absence counts at 1×, even a short one.
  No more than three days are ever waiting, and they're played quickly when you come back.
- Time spent paused adds nothing. Pause stops the catching up, and shows and keeps what's left, through
  reloads and in other tabs. Any other speed plays it, and a new farm drops it.
- "While you were away" then covers the whole absence, if that came to a day or more.

### No window turns the farm back, or loses what you did in another

Only the first of these rules is proved. All the other proofs are about one farm in one window.

**Proved**
- A window tries to take up the latest farm before each use of a tool, and to save it after any that
  changes it.

**Tested**
- The farm is saved in the browser every ten seconds and at each change. In between, a small bookmark says
  how far it has been played.
- A window plays up to the bookmark when it opens or comes into view, at each frame, and before it does
  anything for you. One that was away doesn't announce again what happened in those ticks.
- A save that arrives a moment late is played forward to where the window had got. If it brings a use of a
  tool, those ticks are played again with that in them. A save that lacks your latest change, or is of a
  farm that you've replaced, is written over.
- Whatever you do in three windows makes the farm that one window would have made.

**Limits**
- Windows can't share a farm while the browser's storage is full or blocked.
- A window that's still running an older release doesn't follow these rules, and its saves are taken as
  they are.

### A damaged save is refused

Each save is checked as it's read. If it fails, the page says so and starts a new farm.

**Proved,** that every farm that the rules can reach passes these checks
- Every color of sand has a total, and adds up to it.
- Nurses and held brood match, and whatever an ant carries goes with her errand.
- No ant or brood is inside the sand below the surface, or has an id that's shared or not yet given out.
- The queen comes first, any paint is on another ant in the box, and neither the clock nor the count of
  flights is below zero.
- Each winged queen earned her wings, has no job or round, and has a last meal.
- An ant's line has at most one unmet need of each kind, and none is put off for too long.
- No brood's growth is below zero or runs backward, a seed has one to six crumbs, and no pile is empty.

**Tested**
- A farm reads back as it was saved, and the first release's saves open.
- Other figures are taken as they're saved, unless one is beyond a million million, which would take
  centuries of play. No figure within those limits stops the page.

### The page fits a phone

**Tested**
- Held sideways, down to 568 by 320, it has the tools beside the whole picture. A swipe there scrolls the
  page, unless it begins on the lamp, or on a zoomed picture that can still move that way.
- A swipe never uses a tool, and one that goes up or down across a slider doesn't move the lamp.

### Everything else

The rest is tested, including the shape of the nest and the trails. watch.tests also looks for a broken rule
in every tick of one colony's first 143 days, through a full mound, a famine and its relief. It does the same
for four colonies that are never fed, a month of raising winged queens, and ten days of moving the film about.

## The code

    stet prove    # proves the claims
    stet test     # runs the tests, of which the page's need Chromium

**site/src/rules/** is the simulation, with no vars or views. Start at farm.stet and ant.stet, which have the
main claims, in terms that conduct.stet defines. Each job has a file, and flight.stet has a winged queen's
day. census.stet counts the panels' figures, and adviser.stet chooses the advice.

**site/src/picture/** draws a farm on the canvas.

**site/src/** is the page, which starts in app.stet. Beside the views, these files keep the farm:

| File | What it does |
|-|-|
| hand.stet | It turns the pointer and the keys into uses of a tool. |
| tools.stet | It takes up the latest farm, and aims each use. |
| keeper.stet | It holds the farm, and makes every change to it. |
| timekeeper.stet | It lets time pass, and makes up for absences. playhead.stet has its types. |
| announcements.stet | It tells you what has happened. |
| shelf.stet | It has the forms of the save and the bookmark, and their place in storage. |
| saving.stet | It decides when to write each of them. |
| windows.stet | It takes up what other windows have written. |

**Tests** are beside the files that they test. visitor.tests opens the page and reads it, rules/fixtures.tests
has the hand-made scenes, and rules/keeping.tests keeps a farm from day to day. Spec functions, the literal
figures in claims, and the models in watch.tests, errands.tests and diary.tests repeat the code on purpose,
so don't merge them with what they check.

The page uses Stet's look, icons, dialog, toasts, tabs, tooltips and shortcuts, with extra/gestures and the
rules and buttons of extra/zoomable. It leaves the `Zoomable` view itself, because the canvas has to be drawn
again at each scale to stay sharp, and a drag may be meant for the lamp. It leaves extra/data_table, because
it shows only a few fixed figures, and a list of at most eight royals that has nothing to sort, search or
page through.
