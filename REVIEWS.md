# Reviews

The three bugs below have since been fixed, and a drop on the door now wets it. On the other questions the
owner has decided that the program stands. README.md says how it behaves today.

## 2027-01-08, after Shade was added

### Bug: a second window can turn the farm back by more than a day

**Input.** In a browser with no saved farm, open the page, press 10× and watch for 8 seconds. Keep that
window showing, open the page in a second window, and press Pause there within a second.

    stet eval site/src/keeper.stet <<'LINES'
    a = open_tab("/"); a.set_frame_rate(4); a.click("10×"); wait(8s); seen = clock(a); b = open_tab("/"); b.set_frame_rate(4); wait(500ms); b.click("Pause"); wait(500ms); (seen, clock(a))
    LINES

**The right answer.** Both windows stop on day 2 at about 18:00, with five workers. README.md says that
all tabs keep one farm, and that however you pause or switch tabs it gets its time only once. That's
what happens if the first window is hidden before the second opens.

**What it did.** The first window had shown "Day 2, 16:00" and 5 workers. It went back to "Day 1, 12:00"
and 0 workers, without a word, and that's the farm that was saved.

- Dripping water in the second window does the same, and so does just closing it. So does bringing a
  hidden second tab into view beside the first, and hiding it again.
- A winged queen who had flown came back. Flown went from 1 to 0, and "Clover the 3rd has flown." was
  announced twice.
- At 3× the farm went back six hours, and at 1× not at all. If the second window is left alone, it shows
  the wrong day for some seconds, and then agrees with the first.

### For the owner to decide

These are gaps that README.md names. I don't count them as bugs.

- **Should the film gather more of the brood?** I shaded 21 chambers of three grown nests in turn, for 25
  days of ordinary care. None averaged half of the brood (the best had 47%, against 32% with no film), and
  eight gained nothing. Two of those were granaries, where the food stayed. So you'd still have to look in
  several chambers for the golden brood.
- **Should a refused save be recoverable?** A five-day farm whose save had lost its last character gave
  way to a new queen. The old text stays in the browser's storage, as `farm.unread`, but the page doesn't
  say so, and there's no earlier save to go back to.

### What else I tried, and found sound

- **The rules.** 3,000 new farms all had a worker before noon on day 2. I ran 24 farms for 110 days with good,
  random or interrupted care, and eight unfed ones for 90, moving the film about in all of them. Nothing
  panicked, no ant kept a load for a day, no winged queen who was well fed was late at the door, and each
  farm read back as it was saved. The longest that a larva waited beside stored food was 45 hours.
- **Taps.** In 24 nests, on each of 60 days, no chambers overlapped, and a tap on any dug cell of a counted
  chamber found that chamber.
- **The proved rules in Chromium.** Five days of a shaded 35-day farm, with five flights, ended in just the
  same save there as outside the browser.
- **The page.** The film under all four lenses, widths of 390 and 320 pixels, a painted worker's whole life,
  starting over, full storage, and three runs of about 60 random steps.

## 2027-01-08, a second look

The code hasn't changed since the review above, so its bug is still open. I looked elsewhere: at touch
screens, a painted ant's story, very long lives, and colonies that have collapsed.

### Bug: a painted ant's story leaves out her foraging when she finds no food

**Input.** Start a farm at 10× and give it no seeds. After 10 seconds, paint the youngest worker, and watch
her panel for a minute. The line prints how often she was seen searching, and then her story.

    stet eval site/src/keeper.stet --for 5m <<'LINES'
    t = open_farm(Farm(1), speed: :racing); wait(10s); t.click("Painted ant"); t.click("Paint the youngest worker"); var n = 0; for _ in 0..60 { wait(1s); n += Int(t.is_visible("Going out to search for food")) }; (n, t.texts(css(".journal li")))
    LINES

**The right answer.** "Her working life" says that she went foraging, and her ribbon shows it. SPEC.md has
you follow "her whole working life", and README.md promises "every job that she has had". The page itself
treats these trips as a job: the Colony panel counts her under Foraging while she makes them.

**What it did.** Tansy was "Going out to search for food" at 29 of 60 looks. Her story listed ten spells of
nursing and digging and none of foraging, and her ribbon showed that time as idle or as another job. In
twelve unfed farms of twelve, she foraged for 110 to 154 of the 453 hours that she was painted, and the
story that was kept at her death had no foraging in it.

### Bug: on a small phone held sideways, the page gets stuck on the picture

**Input.** Open the page on a touch screen of 667 by 375 pixels, and swipe up to reach the tools. The line
makes four swipes, and prints how far below the top of the screen the tools are.

    stet eval site/src/keeper.stet --for 5m <<'LINES'
    t = open_blank_tab(); t.add_touch_screen(); t.resize(667, 375); t.visit("/"); t.set_frame_rate(4); c = css("canvas"); for _ in 0..4 { t.finger_down(c, 300.0, 250.0); t.finger_move(c, 300.0, 20.0); t.finger_up() }; t.bounding_box(css(".tools")).y
    LINES

**The right answer.** The tools are on the screen, or ordinary swipes bring them there, and take you back
to Pause. The ticket asks that all four tools fit on a phone, and without them you can't feed the colony.

**What it did.** The tools stayed 534 pixels down a screen of 375. I also tried it by touches in Chromium's
emulation of a phone, though not on a real one:

- A swipe on the picture never scrolls. Dragging the header moves the page about 80 pixels, and no further.
- A hard flick from the header gets past the picture. A gentler one stops with the picture filling the
  screen, and no button in sight. From there no swipe moved the page up or down, even at the very edges, and
  a reload came back to the same place.
- At 740 by 360, a strip of under 9 pixels at each edge still scrolls. At 844 by 390 the margins are wide
  enough, and upright at 390 by 844 all is well.

### For the owner to decide

I don't count these as bugs.

- **Should a colony that has collapsed be quicker to rescue?** I gave 24 farms a pinch a day for 25 days,
  nothing for 55, and then a pinch a day again. Each was down to five workers, with 18 to 25 starving larvae.
  In 22 the queen's first meal came three to seven days after the first crumb was stored, and in 16 some larva
  waited over four days. README.md's figure of one day for a small colony is tested only on farms that never
  grew.
- **Should rounds get through in a famine?** README.md says that they're made so that somebody meets the
  needs in the back chambers, but workers keep breaking off to look for food. In one starved farm, brood
  fretted for 17 days on end.
- **Should good care always earn wings?** I kept 100 farms for 60 days just as upbringing.tests keeps its
  eight. Seven had fewer than the four winged queens that it expects. Five of those had none, out of 16 or 17
  royals each (seeds 24, 42, 43, 49 and 95).
- **Should a drop on the door itself wet the door?** It falls to the foot of the shaft, which in 5 of 40
  grown nests is too deep to help. In one of them three taps on the door left it at 30% damp, and one tap a
  cell to the right made it 61%. The advice does say "beside the door".

### What else I tried, and found sound

- **Long lives.** 56 farms for 240 days and three for 1,000, among them ones that were overfed, flooded under
  the lowest lamp, kept cold, fed only at the walls, or fed once in 40 days. Nothing panicked, no digger was left
  holding a grain, no worker lived more than six hours past 20 days, and no farm's last save was over 150 KB.
- **Flights from a grown nest.** In the 37 of those 40 nests that had winged queens, one drop beside the door
  at 11:00 sent off all of them that day, or all but one.
- **Time, in Chromium by the real clock.** A month away from a farm of 100 workers was played as three days
  within four seconds. Leaving and pressing Back, eight quick reloads, and a save dated a month ahead each
  left the clock right. That farm kept pace at 10×.
- **Input and storage.** Pinches, two-finger taps, two fingers on the lamp, letting go of the lamp outside the
  picture, and the keys with a capital letter, a slider in focus or the guide open. Storage that's cleared is
  filled again at the next save, and if it's blocked the page runs and says that it can't save.
