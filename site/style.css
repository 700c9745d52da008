@import "stet/look";
@palette { color: #3fe0a8; gray: cool }

:root { --font-heading: "Iowan Old Style", Palatino, "Palatino Linotype", Georgia, serif; --font-size: 14px; }
html, body { height: 100%; overflow: hidden; background: #0d1722; }
main { position: fixed; inset: 0; }
canvas { position: fixed; z-index: -2; inset: 0; width: 100%; height: 100%; touch-action: none; cursor: crosshair; }

/* Text lies over the picture, and lets strokes through. */
.heading, .figures, .legend, .pen-keys {
  position: absolute;
  margin: 0;
  color: #b9c7d8;
  background: #0b141ed0;
  border-radius: 0.5rem;
  pointer-events: none;
  user-select: none;
}

/* Their shadows fall on the picture alone, beneath all the text. A fixed panel would keep its shadow in its own layer. */
:is(.heading, .figures, .legend, .pen-keys)::before { content: ""; position: absolute; z-index: -1; inset: 0; border-radius: inherit; box-shadow: 0 0 0.9rem 0.9rem #0b141ed0; }

.heading { top: 1.2rem; left: 1.5rem; display: block; }
.heading h1 { margin: 0 0 0.35rem; font: italic 400 clamp(1.25rem, 2.1vw, 2rem) / 1.1 var(--font-heading); color: #f7e7c6; }
.heading p { margin: 0; max-width: clamp(14rem, 20vw, 19rem); }
.heading strong { color: #5ff0bb; }

.figures { top: 1.2rem; right: 1.5rem; display: grid; grid-template-columns: auto auto; gap: 0.6rem 1.6rem; text-align: right; }
.figures dt { font-size: 0.78rem; color: #93a5ba; }
.figures dd { margin: 0; font-size: 1.35rem; line-height: 1.2; font-variant-numeric: tabular-nums; color: #f7e7c6; }

.legend { bottom: 1.2rem; left: 1.5rem; width: 14rem; font-size: 0.78rem; }
.legend p { margin: 0; }
.legend ul { margin: 0 0 0.5rem; padding: 0; list-style: none; }
.legend li { margin: 0; }
.legend :is(li, .turns, .gains, .loses)::before { content: ""; display: inline-block; width: 1.3rem; height: 0.55rem; margin-right: 0.5rem; border-block: 2px solid var(--ink); }
.legend .yours { --ink: #4af0c0; }
.legend .theirs { --ink: #63d4f8; }
.legend .only-link { --ink: #d8cf55; }
.legend .turns { --ink: #f0f0f8; }
.legend .gains { --ink: #2a9638; }
.legend .loses { --ink: #c2b22a; }
.legend :is(p.gains, p.loses)::before { background: var(--ink); }

/* It's as tall for a forecast as for detours, so that the legend stays still. */
.legend .roofs { height: 3.3rem; }
.legend :is(.turns, .gains, .loses) { line-height: 1.1rem; }
.legend .scale { height: 0.55rem; margin: 0.2rem 0; border-radius: 1rem; background: linear-gradient(90deg, #485c73, #246b78, #37578b, #6f4688, #a43d68, #c7683b); }
.legend .ends { display: flex; justify-content: space-between; }

.pen { position: fixed; width: 18px; height: 18px; translate: -50% -50%; border: 2px solid #fff; border-radius: 50%; box-shadow: 0 0 0 2px #0b141e; pointer-events: none; }
.pen.down { border-color: #4af0c0; background: #4af0c060; }
.pen-keys { display: none; top: 0.4rem; inset-inline: max(27%, 16.5rem); font-size: 0.78rem; text-align: center; }
main:has(.pen, :focus-visible) .pen-keys { display: block; }

.toolbar { position: fixed; right: 8.4rem; bottom: 0.5rem; display: flex; gap: 0.3rem; }
.toolbar button { background: #152232e8; }
.toolbar button[aria-pressed=true] { color: #8fe0fb; border-color: #3f8fae; }

/* A notice's usual place is above the buttons and beside the legend, or on a phone above that too. */
.toasts { --toasts-inset: auto 0.5rem 3.4rem auto; max-width: min(20rem, 100vw - 17rem); }
.toast { margin: 0; box-shadow: none; }
.toast :is(kbd, button:not(.toast-dismiss)) { display: none; }

.household {
  position: fixed;
  width: 17rem;
  padding: 0.8rem 1rem;
  color: #dbe4ee;
  background: #101c29;
  border: 1px solid #2b3b4e;
  border-radius: var(--radius);
}
.household h2 { margin: 0; font: italic 400 1.25rem var(--font-heading); color: #f7e7c6; }
.household p { margin: 0.35rem 0 0; }
.ways { display: flex; gap: 1rem; font-size: 0.78rem; }
.ways span::before { content: ""; display: inline-block; width: 1.2rem; margin-right: 0.4rem; vertical-align: middle; border-top: 3px solid; }
.ways .now { color: #ffc860; }
.ways .before { color: #9fc3ea; }
.household .icon { position: absolute; top: 0.4rem; right: 0.4rem; }
.household .take-side { width: 100%; margin-top: 0.5rem; color: #5ff0bb; }

.errand { position: fixed; height: 12px; margin: -15px 0 0 -1px; border-left: 2px solid #ffc860; pointer-events: none; user-select: none; }
:is(.errand, .worst-hit) span { position: absolute; padding: 0 0.4rem; font-size: 0.78rem; font-weight: 600; white-space: nowrap; color: #1d1505; border-radius: 0.25rem; }
.errand span { bottom: 100%; background: #ffc860; }

.worst-hit { position: fixed; aspect-ratio: 1; translate: -50% -50%; border-radius: 50%; box-shadow: inset 0 0 0 3px #ff7ad9, 0 0 0 2px #0b141e; pointer-events: none; user-select: none; }
.worst-hit span { top: 100%; left: 50%; background: #ff7ad9; }
.worst-hit .above { top: auto; bottom: 100%; }

/* At 960 by 600, the gaps around the town only just hold it. */
.report {
  position: fixed;
  width: 13.4em;
  padding: 0.35em 0.5em;
  font-size: clamp(0.75rem, min(1.25vw, 2vh), 1rem);
  line-height: 1.15;
  color: #dbe4ee;
  background: #101c29;
  border: 1px solid #2b3b4e;
  border-radius: var(--radius);
  pointer-events: none;
  user-select: none;
}
.report p { margin: 0; }
.report p + p { margin-top: 0.2em; }
.report p:first-of-type { color: #f7e7c6; }
.report button { float: right; margin: -0.3rem -0.4rem 0 0; pointer-events: auto; }

.no-gpu { position: fixed; inset: 45% 1rem auto; text-align: center; }

@media (max-width: 900px), (max-height: 500px) {
  .toolbar span { display: none; }
}

@media (max-height: 500px) {
  .heading p, .legend ul { display: none; }
}

@media (max-width: 700px) and (orientation: portrait) {
  .heading { top: 0.8rem; inset-inline: 1rem; }
  .heading p { max-width: none; }
  .figures { top: 7rem; inset-inline: 1rem; grid-template-columns: repeat(4, auto); justify-content: space-between; gap: 0; text-align: left; }
  .figures dt { font-size: 0.7rem; }
  .figures dd { font-size: 1.05rem; }
  .pen-keys { inset: auto 1rem 13rem; }
  .toolbar { right: auto; left: 0.5rem; }
  .household, .report { width: calc(100vw - 1rem); }
  .report { font-size: 0.85rem; }
  .legend { bottom: 4.4rem; left: 1rem; }
  .toasts { --toasts-inset: auto 0.5rem 12.4rem auto; max-width: min(20rem, 100vw - 1rem); }
}
