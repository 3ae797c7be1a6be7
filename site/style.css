@import "stet/look";

@palette { color: #c9372c; gray: warm }

:root {
  --ink: #2c2138;
  --faint-ink: #665a6e;
  --paper: #fff8e9;
  --paper-edge: #e7d9c0;
  --plot-paper: #fffefa;
  --dark-red: #a53328;
  --sight: #ffc629;
  --pick: #2f5fc4;
  --nose-line: #d8402f;
  --right: #1b7550;
  --font-size: 16px;
  --font-heading: "Iowan Old Style", Georgia, "Liberation Serif", serif;
}

body { background: var(--ink) }
h1, h2, h3, p, figure { margin: 0 }
h1, h2, h3 { font-family: var(--font-heading); font-weight: 700 }
main { max-width: 92rem; margin-inline: auto; padding: 0 1rem 1rem; background: none; color: var(--ink); outline: none }

.theater {
  display: grid;
  grid-template: minmax(0, 1fr) / minmax(0, 1fr) 23rem;
  height: clamp(34rem, 100dvh - 5rem, 60rem);
  overflow: clip;
  border-radius: 1rem;
  background: var(--paper);
}

.eyebrow { color: var(--dark-red); font-size: 0.75rem; font-weight: 700; letter-spacing: 0.06em; text-transform: uppercase }
button.big { min-height: 3rem; padding-inline: 2rem; border-radius: 2rem; font-size: 1.1rem; font-weight: 700 }
.choices { display: flex; flex-wrap: wrap; gap: 0.6rem }
.choices button.big { padding-inline: 1.1rem }

.flag-toward { --flag: #e8563f }
.flag-exact { --flag: #3aa877 }
.flag-away { --flag: #9a7be0 }

/* The result and the record are both reports, with a summary beside a plot, and more below. Their
   own sheets have just what differs. */
.report { display: grid; grid-template-columns: minmax(0, 2fr) minmax(0, 3fr); gap: 1.5rem 2.5rem; padding: 1.75rem 2rem; border-radius: 1rem; background: var(--paper) }
.report h2[tabindex] { outline: none; scroll-margin-top: 10rem }
.summary { display: grid; gap: 0.9rem; align-content: center }
.headline { font-size: 2.3rem; line-height: 1.1 }
.more { display: grid; grid-column: 1 / -1; grid-template-columns: minmax(0, 1fr); gap: 0.75rem; padding-top: 1.25rem; border-top: 1px solid var(--paper-edge) }
.more > h3 { font-size: 1.4rem }

.plot { padding: 1rem; border-radius: 0.75rem; background: var(--plot-paper); box-shadow: 0 0 0 1px var(--paper-edge) }
.plot svg { display: block; width: 100% }
.plot text { fill: var(--faint-ink) }
.plot .title { fill: var(--ink); font-weight: 700 }
.plot .rule:not(.zero) { stroke: #ece2d0 }
.plot circle { stroke: var(--plot-paper); stroke-width: 1.5 }
.plot figcaption { gap: 0.2rem 1.1rem; margin-top: 0.5rem; font-size: 0.85rem }

@media (width < 56rem) {
  .report { grid-template-columns: minmax(0, 1fr); padding: 1.25rem 1rem; border-radius: 0 }
}

@media (width < 36rem) {
  .plot { padding: 0.75rem 0.4rem }
}

/* The caption of a plot or of the plan is its key. Each entry has a mark, which is a line or a dot,
   and gets its color from the figure's own sheet. */
figcaption { display: flex; flex-wrap: wrap; justify-content: center; color: inherit }
figcaption span::before { content: ""; display: inline-block; width: 1.2rem; margin-right: 0.35rem; vertical-align: middle }
.key-dot::before { width: 0.75rem; height: 0.75rem; border-radius: 50% }

/* Forced colors would change a figure's background and its key, but not what's drawn in it. */
@media (forced-colors: active) {
  figure { forced-color-adjust: none; border-radius: 0.75rem; background: var(--paper); color: var(--ink) }
}

@media (width < 56rem) or (height < 36rem) {
  main { display: flex; flex-direction: column; min-height: 100dvh; padding: 0 }
  .theater { flex: 1; grid-template: min(86vw, 62svh) 1fr / minmax(0, 1fr); height: auto; border-radius: 0 }
}

@media (orientation: landscape) and ((width < 56rem) or (height < 36rem)) {
  .theater { grid-template: 1fr / minmax(0, 1fr) min(23rem, 50%) }
}
