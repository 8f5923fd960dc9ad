@import "stet/look";

@palette { color: #f5761f; gray: cool }

:root { --font-size: 14px; --spacing: 3.5px; --space: #080a14; --rule: #232842; --dim: #9aa3c0; --past: #b9a8ff; }
html, body { margin: 0; background: var(--space); }

/* On a wide screen the planet sits between two panels. */
main {
  display: grid;
  grid-template:
    "title slice readings" auto
    "controls slice readings" minmax(0, 1fr)
    "controls time readings" auto / 260px minmax(0, 1fr) 300px;
  height: 100dvh;
  background: var(--space);
  font-variant-numeric: tabular-nums;
}

main > header { grid-area: title; padding: 18px 18px 0; }
h1 { margin: 0; font: 500 30px/1.05 Georgia, "Times New Roman", serif; color: #fff4dc; }
h1 span { display: block; font-size: 21px; font-style: italic; color: #ffa04d; }
h2 { margin: 0; font-size: 11px; font-weight: 600; letter-spacing: 0.1em; text-transform: uppercase; color: var(--dim); }

.panel { display: flex; flex-direction: column; gap: 14px; padding: 18px; overflow-y: auto; scrollbar-width: thin; }
.panel section { display: flex; flex-direction: column; gap: 8px; }
.panel > * { flex: none; }
.panel section + section { padding-top: 14px; border-top: 1px solid var(--rule); }
.panel p { margin: 0; }
.controls { grid-area: controls; }
.readings { grid-area: readings; }

/* The picture, and the words over it. */
.slice { grid-area: slice; position: relative; overflow: hidden; container-type: size; }
.slice canvas { position: absolute; inset: 0; width: 100%; height: 100%; touch-action: none; cursor: pointer; }
.slice .tool-heat { cursor: crosshair; }
.slice .tool-look { cursor: grab; }
.slice canvas:focus-visible { outline: 1px solid var(--dim); outline-offset: -2px; }
.slice .alert { position: absolute; inset: 45% 10% auto; }

.slice.past::after { content: ""; position: absolute; inset: 0; border: 2px solid var(--past); pointer-events: none; }
.past-notice { position: absolute; top: 0; left: 0; margin: 0; padding: 5px 10px; border-bottom-right-radius: 8px; background: var(--past); color: var(--space); font-size: 12px; pointer-events: none; }
.past-notice b { display: block; font-size: 15px; }

.label-continent, .label-era {
  position: absolute;
  translate: -50% -50%;
  padding: 1px 6px;
  border-radius: 8px;
  background: #080a14b0;
  line-height: 1.2;
  pointer-events: none;
  user-select: none;
}
.label-continent {
  width: max-content;
  max-width: 52cqmin; /* A name that's so long that its ends would leave a small picture takes two lines. */
  overflow: clip; /* Accents can be piled on a letter without end. */
  overflow-wrap: anywhere;
  font-size: 11px;
  letter-spacing: 0.06em;
  text-align: center;
  color: #fff4dc;
  text-shadow: 0 0 3px black, 0 0 2px black, 0 0 1px black;
}
.label-era { font-size: 10px; white-space: nowrap; color: #c5cadf; }

/* The tools. */
.tools { display: flex; gap: 6px; }
.tools button { flex: 1; flex-direction: column; gap: 3px; height: auto; padding: 8px 0 6px; }
.tools button[aria-pressed="true"] { border-color: #f5761f; background: #3a1d14; color: #ffc48a; }
.tools svg { width: 20px; height: 20px; }
.hint { min-height: 2lh; font-size: 12.5px; color: #d5d9ea; }

/* The clock and the timeline. */
.time { grid-area: time; display: grid; gap: 4px; padding: 8px 12px; }
.pace, .trips, .timeline { display: flex; align-items: center; gap: 6px; }
.pace { flex-wrap: wrap; }
.trips { flex-wrap: wrap; margin-left: auto; }
.age { min-width: 150px; margin: 0; color: var(--dim); white-space: nowrap; }
.time.past .age b { color: var(--past); }
.age b { font-size: 22px; font-weight: 500; line-height: 1; color: #fff4dc; }

.timeline { align-items: start; }
.timeline button { margin-top: 3px; }
.track { position: relative; flex: 1; display: grid; grid-template-rows: 30px 14px; min-width: 0; }
.track input { position: relative; width: 100%; height: 30px; min-height: 0; margin: 0; }
.track .ends { margin: 0; line-height: 14px; }

.mark-rift, .mark-collision { display: block; box-sizing: border-box; border: 1.5px solid; }
.mark-rift { width: 8px; height: 8px; rotate: 45deg; color: #ff8a3d; }
.mark-collision { width: 9px; height: 9px; border-radius: 50%; color: #e8f4ff; }
.legend, .legend span { display: flex; align-items: center; gap: 8px; }
.legend { gap: 18px; }

/* They span what the middle of the slider's 16px thumb does, with rifts above it and collisions below. */
.marks { position: absolute; inset: 0 8px auto; }
.marks i { position: absolute; top: 1px; translate: -50%; }
.marks .mark-collision { top: 21px; }

/* The settings. */
.experiments label { gap: 2px 8px; font-size: 13px; font-weight: 400; }
.experiments label > span { display: flex; justify-content: space-between; }
.experiments label:has(:disabled) { color: inherit; opacity: 1; } /* A locked setting still has to be read. */
.experiments h2 small { float: right; font-size: inherit; color: var(--past); }
.experiments b { font-weight: 400; color: #ffb066; }
.note { font-size: 12px; color: var(--dim); }

/* The accounts of heat and crust. */
.readings dl { display: block; margin: 0; font-size: 13px; }
.readings dl > div { display: flex; justify-content: space-between; }
.readings dt { font-weight: 400; color: #c5cadf; white-space: nowrap; }
.readings dd { display: flex; align-items: center; gap: 8px; margin: 0; }
.readings .total { margin-top: 3px; padding-top: 3px; border-top: 1px dashed #39406a; }
.warm dd { color: #ffb066; }
.cool dd { color: #7cc8f2; }
.total dd, .check dd { color: #fff4dc; }
.stripes { display: flex; height: 9px; border-radius: 2px; overflow: hidden; }

/* What the two tables have in common. */
:is(.continents, .tally) > div { margin: 0; padding: 0; }
:is(.continents, .tally) :is(th, td) { height: auto; padding: 3px 0 3px 8px; font-size: 12px; background: none; white-space: nowrap; }
:is(.continents, .tally) :is(th, td):first-child { padding-left: 0; }

/* The tally. */
.since-birth b { font-weight: 400; color: #fff4dc; white-space: nowrap; }

/* The table of continents. It and the news share what the accounts leave, and each scrolls by itself.
   If the least that they need is more than the window has, the panel scrolls. */
.continents {
  --name-height: 24px;
  --continent-height: calc(var(--name-height) + 1px); /* A row of one line, with the rule beneath it. */
  --above-rows: 86px; /* The section's rule and padding 15, title 14, note 18, two gaps 16, and headings 23. */
}
/* readings.stet sets --rows-in-view, and a table that has fewer keeps its whole height. */
.readings .continents:not(.few) { flex: 0 1 auto; min-height: calc(var(--above-rows) + var(--rows-in-view) * var(--continent-height)); }
.continents > div { min-height: 0; overflow-y: auto; scrollbar-width: thin; }
.continents thead th { background: var(--space); } /* The rows scroll beneath them. */
.continents table { min-width: 0; table-layout: auto; }
.continents th:first-child { width: 100%; } /* The names take what the other columns leave, which is less beside a scroll bar. */
.continents td:first-child { padding: 0; white-space: normal; } /* A long name wraps, and can be read whole. */
.continents td button { display: block; width: 100%; min-height: var(--name-height); padding: 3px 0; outline-offset: -2px; font: inherit; text-align: left; white-space: inherit; overflow-wrap: anywhere; text-decoration: underline dotted var(--dim); text-underline-offset: 3px; }
.continents td button:hover { color: #ffb066; }
.continents progress { width: 48px; }

/* The news always has room for three headlines of two lines. */
.readings .news { flex: 1 0 0; min-height: 160px; }
.news ol { min-height: 0; margin: 0 -4px; padding: 0; overflow-y: auto; scrollbar-width: thin; list-style: none; }
.news li { margin: 0; }
.news button { display: grid; grid-template-columns: minmax(58px, max-content) 1fr; align-items: start; gap: 4px; width: 100%; min-height: 24px; padding: 4px; border-radius: 4px; outline-offset: -2px; font-size: 12px; line-height: 1.25; text-align: left; overflow: clip; overflow-wrap: anywhere; opacity: 1; }
.news button:enabled:hover { background: var(--rule); }
.news button:enabled span:last-child { text-decoration: underline dotted var(--dim); text-underline-offset: 3px; }
.news button.to-come { opacity: 0.5; }
.news span:first-child { color: var(--dim); white-space: nowrap; }

/* There can be hundreds of each, which needn't be painted again whenever a name moves. */
.marks, .news ol { will-change: transform; }

/* The key. */
.scale { display: flex; height: 10px; margin-bottom: 3px; border-radius: 3px; overflow: hidden; }
.scale span { flex: 1; }
.ends { display: flex; justify-content: space-between; }

/* The two boxes. */
.guide { width: min(46rem, 92vw); max-width: none; background: #11152a; }
.guide h2 { outline: none; }
.guide :is(ul, ol, dl, p) { margin: 6px 0 14px; }
.guide li b { color: #ffb066; }

.name-box { width: min(24rem, 92vw); background: #11152a; overflow-wrap: anywhere; }
.name-box [role="alert"] { margin: 0; }

/* Their usual corner has the news. */
@media (min-width: 1001px) { .toasts { --toasts-inset: 8px 8px auto auto; } }

@media (max-width: 1000px) {
  main { grid-template: "title title" "slice slice" min(100vw, 75dvh) "time time" "controls readings" / 1fr 1fr; height: auto; }
  h1 span { display: inline; }
  .readings .news { flex: none; min-height: 0; max-height: 60dvh; }
}

@media (max-width: 620px) {
  main { grid-template: "title" "slice" min(100vw, 75dvh) "time" "controls" "readings" / minmax(0, 1fr); }
  .label-continent, .label-era { font-size: 8px; }
  .past-notice { padding: 2px 6px; font-size: 9px; }
  .past-notice b { font-size: 12px; }
}
