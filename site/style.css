@import "stet/look";
@palette { color: #ff5d7a; gray: cool }

:root { color-scheme: dark; --panel: #14152b; --line: #2e3054; --quiet: #a3a7cc; --gold: #ffd75e; }
body { margin: 0; background: var(--panel); }

main {
  height: 100dvh;
  display: grid;
  grid-template: "header map" auto "aside map" minmax(0, 1fr) "aside footer" auto / 18.5rem minmax(0, 1fr);
  background: var(--panel);
  color: #f1eefb;
  font-variant-numeric: tabular-nums;
}

main > header { grid-area: header; padding: 1.25rem 1.25rem 0.75rem; }
main > header p { margin: 0.5rem 0 0; color: var(--quiet); }
main > aside { grid-area: aside; padding: 0 1.25rem; overflow-y: auto; }
main > footer { grid-area: footer; display: grid; gap: 0.6rem; padding: 0.75rem 1rem 0.75rem 0; }

h1 { margin: 0; font: italic 700 1.55rem/1.15 Georgia, serif; color: var(--gold); }
h2 { margin: 0 0 0.4rem; font-size: 0.72rem; letter-spacing: 0.09em; text-transform: uppercase; color: var(--quiet); }

/* The map */
.map { grid-area: map; position: relative; overflow: clip; border-bottom-left-radius: 1rem; background: #14304f; }
.map canvas { position: absolute; inset: 0; width: 100%; height: 100%; touch-action: none; }
.map canvas:focus-visible { outline: 2px solid var(--gold); outline-offset: -2px; }
.tool-draw { cursor: crosshair; }
.tool-move { cursor: grab; }
.end-label {
  position: absolute; translate: 0 -50%; border-radius: 8px; background: #fff; color: var(--panel);
  font-size: 11px; font-weight: 700; line-height: 15px; text-align: center; pointer-events: none; user-select: none;
}
.end-label.faded { opacity: 0.2; }
.house-ring {
  position: absolute; translate: -50% -50%; aspect-ratio: 1; border-radius: 50%; pointer-events: none;
  box-shadow: 0 0 0 1px var(--panel), 0 0 0 4px var(--gold), 0 0 0 6px var(--panel);
}
.tools { position: absolute; top: 0.75rem; left: 0.75rem; }
.notice {
  position: absolute; bottom: 0.75rem; left: 0.75rem; max-width: calc(100% - 8.5rem); margin: 0; padding: 0.3rem 0.8rem;
  border-radius: 1rem; background: #14152bd9; pointer-events: none;
}

.story {
  grid-area: map; place-self: start end; z-index: 1; width: 15rem; max-width: calc(var(--room) - 1.5rem);
  margin: 0.75rem; padding: 0.75rem; border: 1px solid var(--line); border-radius: 0.75rem; background: #14152bee; font-size: 0.8rem;
}
.story.west { justify-self: start; margin-top: 3.5rem; }
.story p { margin: 0 0 0.4rem; }
.story .working { position: absolute; }
.story .outdated { visibility: hidden; }
.story .icon { float: right; margin: -0.5rem -0.5rem 0 0; }

/* The figures */
aside section { padding: 0.85rem 0; border-top: 1px solid var(--line); }
aside p, aside dl, aside dd { margin: 0; }
aside dl { display: grid; gap: 0.2rem; grid-template-columns: 1fr; }
aside dl > div { display: flex; justify-content: space-between; }
aside dt { color: inherit; font-size: inherit; }
aside dd { font-weight: 600; }
.swatch { display: inline-block; width: 0.65rem; height: 0.65rem; margin-right: 0.5rem; border-radius: 50%; }
.ready-made, .own { display: flex; flex-wrap: wrap; gap: 0.25rem; }
.ready-made button { padding-inline: 0.45rem; }
/* Undo and Remove each keep their own place, so that a second press can't land on the other. */
.own-heading { display: grid; grid-template: "title undo remove" minmax(1.75rem, auto) / 1fr auto 4.5rem; align-items: center; gap: 0.25rem; margin: -0.3rem 0 0.4rem; }
.own-heading h2 { margin: 0; }
.own-heading .undo { grid-area: undo; }
.own-heading .remove { grid-area: remove; }
.own { position: relative; max-height: 4.75rem; margin: -0.25rem; padding: 0.25rem; overflow-y: auto; }
:is(.ready-made, .own) [aria-pressed=true] { color: var(--gold); }
.headline { color: var(--quiet); }
.headline strong { display: block; font-size: 1.9rem; line-height: 1.15; color: #fff; }
.measures { display: flex; margin-top: 0.6rem; }
.measures button { flex: 1; }
.scale { display: flex; flex-wrap: wrap; gap: 2px; margin: 0.5rem 0 0; font-size: 0.75rem; color: var(--quiet); }
.scale figcaption { width: 100%; margin: 0; font-size: inherit; color: inherit; }
.scale div { flex: 1; text-align: center; }
.scale .swatch { display: block; width: auto; height: 0.85rem; margin: 0 0 0.15rem; border-radius: 0.2rem; }

/* The evening in brief */
.brief div:has(> table) { border: 0; border-radius: 0; background: none; overflow: visible; }
.brief table { width: 100%; min-width: 0; font-size: 0.8rem; --row-background: transparent; }
.brief :is(th, td) { height: 1.5rem; padding: 0 0 0 0.5rem; border: 0; background: none; white-space: nowrap; }
.brief :is(th, td):first-child { padding: 0; white-space: normal; }
.brief th { font-size: 0.75rem; font-weight: 400; color: var(--quiet); }
.brief th + th { width: 3.3rem; }
.brief td + td { font-weight: 600; }
.brief td button { min-width: 2.5rem; min-height: 1.5rem; text-align: right; font-weight: inherit; color: var(--gold); text-decoration: underline; }
.pinning { display: flex; gap: 0.25rem; margin-top: 0.5rem; }
.brief .pinned-key { display: flex; align-items: center; gap: 0.5rem; margin-top: 0.5rem; font-size: 0.75rem; color: var(--quiet); }
.pinned-key::before { content: ""; width: 2rem; height: 0.6rem; border: 1px solid #74b8b4; border-radius: 0.3rem; background: #74b8b440; }
.fortunes { margin-top: 0.75rem; }

/* The lineup */
.lineup { display: grid; grid-template: "length step-off" "hint late" "bands bands" / minmax(0, 32rem) minmax(20rem, 1fr); column-gap: 0.75rem; min-width: 0; }
.length, .step-off { display: flex; flex-wrap: wrap; align-items: center; gap: 0.25rem 0.75rem; }
:is(.length, .step-off) label { display: flex; align-items: center; gap: 0.75rem; }
.length input { width: 9rem; }
.length .size { min-width: 8.5rem; }
.step-off input { width: 11rem; }
.lineup .hint { grid-area: hint; margin: 0; color: var(--quiet); }
/* This keeps its room while it's empty, or the controls would jump as they're used. */
.lineup .late { grid-area: late; min-height: 1.25rem; margin: 0; font-size: 0.75rem; line-height: 1.25rem; color: var(--gold); }
.bands { grid-area: bands; display: flex; align-items: center; gap: 2px; padding: 0.4rem 2px 2px; overflow-x: auto; }
.bands .front { margin-right: 0.4rem; font-size: 0.75rem; color: var(--quiet); white-space: nowrap; }
.bands .swatch {
  flex: 1 0 0.7rem; max-width: 5rem; height: 1.1rem; margin: 0; border-radius: 0.55rem;
  background-image: radial-gradient(#fffc 0 1px, transparent 1.6px); background-size: 6px 6px; background-position: center;
}
.gap {
  flex: none; width: 2.5rem; height: 1.9rem; border: 1px solid var(--line); border-radius: 0.4rem;
  font-size: 0.75rem; text-align: center; color: var(--quiet); transition: width 0.15s;
}
.gap:hover { background: var(--line); }
.gap.best { border-color: var(--gold); background: var(--gold); color: var(--panel); font-weight: 700; }
.gap[aria-pressed=true] { width: 4.5rem; border: 1px dashed #f0a6ff; background: none; color: #f0a6ff; }

/* The clock */
.transport { display: flex; align-items: center; gap: 0.75rem; }
.transport [role=timer] { font-size: 1.1rem; font-weight: 600; white-space: nowrap; }
.transport input { flex: 1; min-width: 160px; width: 0; }

@media (max-width: 1023px) {
  .lineup { grid-template: "length" "step-off" "late" "hint" "bands" / minmax(0, 1fr); row-gap: 0.25rem; }
}

@media (max-width: 800px), (max-height: 520px) {
  main { height: auto; grid-template: "header" auto "map" min(85dvh, 108vw) "story" auto "footer" auto "aside" auto / minmax(0, 1fr); }
  main > footer { padding: 0.75rem 1rem; }
  .map { border-radius: 0; }
  .notice { font-size: 0.7rem; }
  .story, .story.west { grid-area: story; justify-self: stretch; width: auto; max-width: none; margin: 0.75rem 0.75rem 0; }
  .bands { flex-wrap: wrap; }
  .bands .swatch { flex: none; width: 1.5rem; }
}

/* The clock's slider has no room beside its buttons, so it takes a row of its own. */
@media (max-width: 560px) {
  .transport { display: grid; grid-template-columns: auto 1fr auto; gap: 0.5rem 0.4rem; }
  .transport input { grid-area: 2 / 1 / auto / -1; width: 100%; margin: 0; }
}
