@import "stet/look";

@palette { color: #f0b067; gray: warm }

:root {
  --font-heading: "Iowan Old Style", "Palatino Linotype", Palatino, Georgia, serif;
  --nursing: #f29bb5;
  --digging: #6fc7c9;
  --foraging: #f2cd55;
  --idle: #6e655e;
}

/* The picture is as large as it can be with its tools still in the window. */
main {
  display: grid;
  grid-template-columns: minmax(0, max(34rem, (100dvh - 10rem) * 4 / 3)) 21.5rem;
  gap: 0.6rem 1.5rem;
  justify-content: center;
  padding: 0.75rem 1.25rem;
  font-variant-numeric: tabular-nums;
}

main > header { grid-column: 1 / -1; display: flex; flex-wrap: wrap; align-items: center; gap: 0.5rem 1rem; }
h1 { margin: 0 auto 0 0; font-size: 1.75rem; font-weight: 500; color: #f5e3bd; }
h2 { margin: 0; font-size: 1.2rem; font-weight: 500; color: #f5e3bd; }
h3 { margin: 0; font-size: 1.05rem; font-weight: 500; color: #f5e3bd; }
.clock { display: flex; align-items: center; gap: 0.4rem; margin: 0; white-space: nowrap; }
.backlog { margin: 0; }

/* The picture. */
.stage { display: grid; gap: 0.6rem; align-content: start; min-width: 0; }
.glass { position: relative; }

.glass canvas {
  display: block;
  width: 100%;
  aspect-ratio: 4 / 3;
  border-radius: 14px;
  background: #1b1830;
  cursor: crosshair;
  touch-action: none;
  user-select: none;
}

.glass canvas.at-lamp { cursor: grab; }

.probe {
  position: absolute;
  bottom: 0.6rem;
  left: 0.6rem;
  margin: 0;
  padding: 0.2rem 0.7rem;
  border-radius: 1rem;
  background: rgb(20 14 10 / 0.85);
  font-size: 0.8125rem;
  pointer-events: none;
}

.toolbar, .caption { display: flex; flex-wrap: wrap; align-items: center; justify-content: space-between; gap: 0.4rem 1rem; }
.tools button[aria-pressed="true"] { background: #f0b067; color: #2b1a0c; }
.caption { color: var(--muted-foreground); font-size: 0.8125rem; }
.caption .legend { display: flex; flex-wrap: wrap; gap: 0.2rem 0.8rem; }
.caption > * { margin: 0; padding: 0; }

/* The panels beside it. */
aside { display: grid; gap: 0.6rem; align-content: start; font-size: 0.875rem; }
aside [role="tabpanel"] { display: grid; gap: 1rem; margin: 0; padding: 0.2rem 0 0; }
aside section { display: grid; gap: 0.45rem; }
aside :is(ul, ol, dl, p) { margin: 0; padding: 0; list-style: none; }
aside small { display: block; color: var(--muted-foreground); font-size: 0.75rem; }

aside .advice {
  display: flex;
  align-items: center;
  min-height: 5.2rem;
  padding: 0.5rem 0.9rem;
  border-radius: 14px;
  background: #f0dcae;
  color: #3a2616;
  font: 1.02rem/1.3 var(--font-heading);
}

.job-nursing { --swatch: var(--nursing); }
.job-digging { --swatch: var(--digging); }
.job-foraging { --swatch: var(--foraging); }
.job-idle { --swatch: var(--idle); }

.ribbon { display: flex; height: 0.6rem; contain: strict; border-radius: 1rem; background: #2b2420; }
.ribbon span { background: var(--swatch); }
.workers .ribbon span { transition: flex-grow 0.5s; }

.legend li { display: flex; align-items: center; gap: 0.4rem; }
.legend li::before { content: ""; flex: none; width: 0.6rem; height: 0.6rem; border-radius: 50%; background: var(--swatch); }
.workers .legend { display: grid; grid-template-columns: 1fr 1fr; gap: 0.1rem 1.75rem; }
.workers .legend b { margin-left: auto; }

.brood ul { display: grid; gap: 0.3rem; }
.brood li { display: grid; grid-template-columns: 1.5rem 1fr auto; align-items: center; gap: 0.5rem; line-height: 1.25; }
.brood li::before { content: ""; justify-self: center; border-radius: 50%; rotate: -20deg; }
.stage-egg::before { width: 0.75rem; height: 0.5rem; background: #e3f1f8; }
.stage-larva::before { width: 1.15rem; height: 0.9rem; border-bottom: 0.55rem solid #fff8e8; }
.stage-cocoon::before { width: 1.45rem; height: 0.7rem; background: #dcc28c; }

.mood { padding: 0.1rem 0.5rem; border-radius: 1rem; background: #2b2420; font-size: 0.75rem; white-space: nowrap; }
.mood-content { color: #9bdcae; }
.mood-cold, .mood-wet { color: #9cc8ff; }
.mood-hot { color: #ff9f8a; }
.mood-dry { color: #f0c987; }

aside .lamp { grid-template-columns: 1fr 1fr; gap: 1.75rem; }
.lamp label { gap: 0.1rem; }
.lamp input { width: 100%; min-width: 0; }

.figures { display: grid; grid-template-columns: repeat(3, 1fr); gap: 0.45rem; line-height: 1.25; }
.figures div { display: flex; flex-direction: column-reverse; justify-content: start; }
.figures dt { color: var(--muted-foreground); font-size: 0.75rem; font-weight: 400; }
.figures dd { margin: 0; font-size: 1.1rem; font-weight: 600; }

.royals .figures { display: flex; justify-content: space-between; }
.royals ul { display: grid; gap: 0.2rem; }
.royals li { display: grid; grid-template-columns: 1fr auto 5.75rem; align-items: baseline; gap: 0.75rem; }
.royals b { color: #ffc94a; font-weight: 500; }
.royals .mood { justify-self: end; }

/* The painted ant. */
.portrait header { display: flex; align-items: center; justify-content: space-between; gap: 0.5rem; }
.portrait header label { flex: none; }
aside .activity { padding-left: 0.6rem; border-left: 3px solid var(--swatch); }

/* A stint of one deed takes no time, but should still show. */
.career :is(.job-nursing, .job-digging, .job-foraging) { min-width: 3px; }

.memories { display: grid; grid-template: repeat(3, 1.6rem) / 1fr 1fr; gap: 0.2rem 1.25rem; font-size: 0.8125rem; }
.memories .ribbon { height: 0.25rem; }

.journal { max-height: 10.5rem; overflow-y: auto; font-size: 0.8125rem; }
.journal li {
  display: grid;
  grid-template-columns: 3.1rem 1fr;
  align-items: baseline;
  padding: 0.15rem 0 0.15rem 0.5rem;
  border-left: 3px solid var(--swatch);
}

.guide header { display: flex; align-items: center; justify-content: space-between; }
.guide b { color: #f0b067; }

/* Four tools and four lenses need the room in a small window. */
@media (max-width: 66rem), (max-height: 40rem) {
  .toolbar .segmented button { padding-inline: 0.35rem; }
}

@media (max-width: 56rem) {
  main { grid-template-columns: minmax(0, 44rem); padding: 0.6rem; }
}

/* A small picture has no corner to spare, so the zoom buttons go under it. */
@media (max-width: 56rem), (max-height: 32rem) {
  .glass { display: grid; gap: 0.4rem; }
  .glass .zoomable-buttons { position: static; justify-self: end; }
  .probe { grid-area: 1 / 1 / 2 / 2; }
}

@media (max-width: 40rem) {
  main > header { display: grid; grid-template-columns: 1fr auto auto; gap: 0.3rem 0; }
  h1 { grid-area: 1 / 1 / 2 / 3; font-size: 1.5rem; }
  .extras { grid-area: 1 / 3; }
  main > header .segmented { grid-area: 2 / 2 / 3 / 4; }
  .backlog { grid-area: 3 / 1 / 4 / 4; justify-self: end; }
  .toolbar .segmented, .toolbar button { flex: auto; }
}

/* On a phone that's held sideways, the picture fits under the header with its buttons beside it. */
@media (pointer: coarse) and (orientation: landscape) and (max-height: 36rem) {
  main { grid-template-columns: minmax(0, 1fr); gap: 0.4rem; padding: 0.4rem 0.6rem; }
  main > header { display: grid; grid-template-columns: 1fr auto auto auto; gap: 0.3rem 0.5rem; }
  main > header :is(h1, .segmented, .extras) { grid-area: auto; }
  main > header h1 { font-size: 1.1rem; line-height: 1.1; }
  .extras { white-space: nowrap; }
  .backlog { grid-area: 2 / 1 / 3 / 5; justify-self: end; }

  .stage {
    position: relative;
    grid-template: auto auto 1fr / minmax(0, calc((100dvh - 4rem) * 4 / 3)) minmax(12.5rem, 1fr);
    gap: 0.4rem 0.6rem;
  }

  .glass { display: contents; }
  .glass canvas, .probe { grid-area: 1 / 1 / 4 / 2; }
  .toolbar { grid-area: 1 / 2; }
  .toolbar .segmented { display: grid; grid-template-columns: 1fr 1fr; width: 100%; }
  .glass .zoomable-buttons { position: static; grid-area: 2 / 2; justify-self: start; }
  .caption { grid-area: 3 / 2; align-content: start; }

  /* A swipe that can take the picture no further scrolls the page. */
  .glass canvas.shows-top { touch-action: pan-up; }
  .glass canvas.shows-bottom { touch-action: pan-down; }
  .glass canvas.shows-top.shows-bottom { touch-action: pan-y; }
}
