# Reviews

## 2027-01-08, after Shade was added

### Bug: a second window can turn the farm back by more than a day

**Input.** In a browser with no saved farm, open the page, press 10× and watch for 8 seconds. Keep that
window showing, open the page in a second window, and press Pause there within a second.

    stet eval site/src/keeper.stet <<'LINES'
    a = open_tab("/"); a.set_frame_rate(4); a.click("10×"); wait(8s); seen = clock(a); b = open_tab("/"); b.set_frame_rate(4); wait(500ms); b.click("Pause"); wait(500ms); (seen, clock(a))
    LINES

**The right answer.** Both windows stop on day 2 at about 18:00, with five workers. README.md says that
all tabs keep one farm, and that however you pause or switch tabs it gets its time only once. That's
what happens if the first window is hidden before the second opens.

**What it did.** The first window had shown "Day 2, 16:00" and 5 workers. It went back to "Day 1, 12:00"
and 0 workers, without a word, and that's the farm that was saved.

- Dripping water in the second window does the same, and so does just closing it. So does bringing a
  hidden second tab into view beside the first, and hiding it again.
- A winged queen who had flown came back. Flown went from 1 to 0, and "Clover the 3rd has flown." was
  announced twice.
- At 3× the farm went back six hours, and at 1× not at all. If the second window is left alone, it shows
  the wrong day for some seconds, and then agrees with the first.

### For the owner to decide

These are gaps that README.md names. I don't count them as bugs.

- **Should the film gather more of the brood?** I shaded 21 chambers of three grown nests in turn, for 25
  days of ordinary care. None averaged half of the brood (the best had 47%, against 32% with no film), and
  eight gained nothing. Two of those were granaries, where the food stayed. So you'd still have to look in
  several chambers for the golden brood.
- **Should a refused save be recoverable?** A five-day farm whose save had lost its last character gave
  way to a new queen. The old text stays in the browser's storage, as `farm.unread`, but the page doesn't
  say so, and there's no earlier save to go back to.

### What else I tried, and found sound

- **The rules.** 3,000 new farms all had a worker before noon on day 2. I ran 24 farms for 110 days with good,
  random or interrupted care, and eight unfed ones for 90, moving the film about in all of them. Nothing
  panicked, no ant kept a load for a day, no winged queen who was well fed was late at the door, and each
  farm read back as it was saved. The longest that a larva waited beside stored food was 45 hours.
- **Taps.** In 24 nests, on each of 60 days, no chambers overlapped, and a tap on any dug cell of a counted
  chamber found that chamber.
- **The proved rules in Chromium.** Five days of a shaded 35-day farm, with five flights, ended in just the
  same save there as outside the browser.
- **The page.** The film under all four lenses, widths of 390 and 320 pixels, a painted worker's whole life,
  starting over, full storage, and three runs of about 60 random steps.
