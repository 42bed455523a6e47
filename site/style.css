@import "stet/look";

@palette { color: #ffd9a0; gray: cool }

:root {
  --radius: 12px;
  --font-heading: "Iowan Old Style", "Palatino Linotype", Palatino, Georgia, serif;
  --deep: #06283a;
  --glass: rgb(4 28 43 / 0.88);
  --line: rgb(190 230 240 / 0.16);
  --soft: #a9ccd6;
  --sand: #ffd9a0;
  --font-size: 15px;
}

[data-parent="rose"] { --coral: #ff6f8e }
[data-parent="gold"] { --coral: #ffbe3d }
[data-parent="violet"] { --coral: #a889ff }
[data-parent="mint"] { --coral: #5ce8b0 }

/* The page */

main {
  position: relative;
  isolation: isolate;
  display: grid;
  grid-template: auto minmax(0, 1fr) / minmax(0, 1fr) 23rem;
  gap: 0.5rem 1rem;
  height: 100dvh;
  min-height: 32rem;
  padding: 1rem;
  background: #0a4660;
}

.sea, .sea canvas { position: absolute; inset: 0; z-index: -1; width: 100%; height: 100% }

main > header { grid-column: 1 / -1; display: flex; flex-wrap: wrap; align-items: center; gap: 0.5rem 1rem }
h1 { margin: 0 auto 0 0.5rem; font-size: 1.75rem; font-weight: 500 }

[role="tablist"] { gap: 2px; padding: 3px; border: 0; border-radius: 15px; background: var(--glass); box-shadow: none }

[role="tab"] {
  flex: 1;
  display: grid;
  justify-items: center;
  gap: 0;
  margin: 0;
  padding: 0.25rem 0.55rem 0.4rem;
  border: 0;
  border-radius: var(--radius);
  box-shadow: none;
  color: var(--soft);
}

[role="tab"][aria-selected="true"] { background: var(--line); color: var(--sand) }
[role="tab"] svg { width: 10px; height: 10px }

.stage { padding: 0; display: grid; grid-template: minmax(0, 1fr) auto / minmax(0, 1fr); gap: 0.5rem }
.stage:has(.tools) { grid-template-rows: auto minmax(0, 1fr) auto }
.water { container-type: size; display: grid; place-items: end center }

.dock, .slate { background: var(--glass); border: 1px solid var(--line); border-radius: 18px }

/* The frame */

.board {
  position: relative;
  container-type: inline-size;
  aspect-ratio: var(--width) / var(--height);
  width: min(100cqw, 100cqh * var(--width) / var(--height));
  user-select: none;
}

.board canvas { position: absolute; width: 100%; height: 100%; touch-action: none }
.can-draw { cursor: crosshair }
.can-grab { cursor: grab }
.grabbing { cursor: grabbing }

.tie {
  --size: max(17px, 2100cqw / var(--width));
  position: absolute;
  display: grid;
  place-content: center;
  width: var(--size);
  height: var(--size);
  min-height: 0;
  padding: 0;
  translate: -50% -50%;
  border-radius: 50%;
  background: var(--coral, #e8e2cf);
  color: var(--deep);
  font-size: calc(var(--size) * 0.58);
  font-weight: 700;
  pointer-events: none;
}

.tie small {
  position: absolute;
  top: 135%;
  left: 50%;
  translate: -50%;
  padding: 0 0.5em;
  border-radius: 1em;
  background: var(--glass);
  color: var(--coral);
  font-size: clamp(0.55rem, 1.6cqw, 0.72rem);
  white-space: nowrap;
}

.tie small.above { top: auto; bottom: 135% }

@media (prefers-reduced-motion: no-preference) {
  .inviting { animation: invite 2.4s 4 }
}

@keyframes invite {
  from { box-shadow: 0 0 0 0 rgb(255 217 160 / 0.6) }
  70%, to { box-shadow: 0 0 0 1em transparent }
}

.grown .tie:not([data-parent], :focus-visible), .grown .tie small { opacity: 0 }

/* The controls under the frame */

.dock {
  justify-self: center;
  display: flex;
  align-items: center;
  gap: 0.5rem 1rem;
  width: min(100%, 44rem);
  padding: 0.7rem 0.9rem;
}

.selection { flex: 1; display: flex; align-items: center; gap: 0.5rem; min-height: 2.75rem; outline: none }
.selection output { min-width: 8.5rem; text-align: center; font-variant-numeric: tabular-nums }
.selection p { margin: 0 }
.selection input { flex: 1; min-width: 0 }
.date { min-width: 5.5rem; font-variant-numeric: tabular-nums; white-space: nowrap }
.dock > button { min-width: 11rem; min-height: 2.75rem }
.dock .icon, .dock > button:not(.primary) { background: var(--line); border-color: transparent }

/* The diver's slate */

.slate { align-self: start; display: grid; gap: 1.1rem; max-height: 100%; padding: 1.25rem; overflow-y: auto }
.slate hgroup h2 { font: 500 1.7rem var(--font-heading) }
.slate hgroup p, .slate small { color: var(--soft) }
.slate section { display: grid; gap: 0.4rem }

.slate section h2 {
  color: var(--soft);
  font: 600 0.72rem var(--font-sans);
  letter-spacing: 0.12em;
  text-transform: uppercase;
}

.sprig { flex: none; width: 2.25rem; fill: none; stroke: var(--coral); stroke-width: 3; stroke-linecap: round }

.basket button {
  display: flex;
  align-items: center;
  justify-content: start;
  gap: 0.5rem;
  padding: 0.3rem 0.6rem 0.3rem 0.4rem;
  border: 1px solid var(--line);
  border-radius: var(--radius);
  text-align: start;
}

.basket button[aria-pressed="true"] { border-color: var(--coral); background: color-mix(in srgb, var(--coral) 14%, transparent) }
.basket button:disabled { opacity: 0.7 }
.basket small { display: block; font-size: 0.75rem }
.spare { margin-left: auto; font-size: 0.85rem; white-space: nowrap }

.slate p { margin: 0 }
.slate [role="status"]:empty { position: absolute }

.stars { display: inline-flex; flex: none; color: rgb(190 230 240 / 0.45) }
.stars span { display: flex }
.stars .earned { color: #ffd766 }
.stars .earned svg { fill: currentColor }

.goals p, .findings p { display: flex; align-items: center; gap: 0.6rem; font-size: 0.9rem }
.findings .sprig { width: 1.6rem }
.findings strong { flex: none }
.findings small { margin-left: auto; overflow-wrap: anywhere }
.findings label { margin-top: 0.3rem }

.verdict { display: grid; justify-items: center; gap: 0.6rem; padding: 0.9rem; border-radius: var(--radius); background: var(--line); text-align: center }
.verdict .stars { gap: 0.3rem; font-size: 1.8rem }

@media (prefers-reduced-motion: no-preference) {
  .verdict .earned { animation: bloom 0.45s backwards }
  .verdict .earned:nth-child(2) { animation-delay: 0.2s }
  .verdict .earned:nth-child(3) { animation-delay: 0.4s }
}

@keyframes bloom { from { scale: 0 } 70% { scale: 1.3 } }

.best { display: flex; flex-wrap: wrap; align-items: center; justify-content: space-between; gap: 0.4rem; font-size: 0.9rem }
.extras { display: flex; flex-wrap: wrap; gap: 0.4rem }
.extras label, .extras .extras { width: 100% }
.mine .extras:has(input) { width: 100% }
.best button, .extras button { background: var(--line); border-color: transparent }

.edits { display: flex; flex-wrap: wrap; justify-content: space-between }
.edits button { padding-inline: 0.45rem }

/* The workshop */

header nav { display: flex; gap: 0.5rem }
header nav [aria-current] { color: var(--sand) }

.tools { justify-self: center; display: flex; gap: 2px; padding: 3px; border-radius: 15px; background: var(--glass) }
.tools button { flex: auto; color: var(--soft) }
.tools [aria-pressed="true"] { background: var(--line); color: var(--sand) }

.cursor { position: absolute; aspect-ratio: 1; translate: -50% -50%; pointer-events: none }
.cursor button { display: block; width: 100%; height: 100%; min-height: 0; padding: 0; border-radius: 3px }
.cursor button:focus-visible { outline: 3px solid var(--sand); outline-offset: 0 }
.selection small { color: var(--soft) }
.selection small::before { content: "\a"; white-space: pre }

.keeping input, .extras input, .rename input { border-color: var(--line); background: rgb(190 230 240 / 0.08) }
.slate .keeping { gap: 0.8rem }
.readiness { display: grid; gap: 0.4rem; font-size: 0.9rem }
.readiness :is(ol, ul) { margin: 0; padding-inline-start: 1.2rem }
.readiness li { margin: 0 }

/* My frames */

.mine header { display: flex; align-items: baseline; gap: 0.75rem }
.mine header button { background: var(--line); border-color: transparent }
.mine header small { color: var(--soft) }
.mine ul { margin: 0; padding: 0; list-style: none; outline: none }
.mine li { display: flex; flex-wrap: wrap; align-items: center; gap: 0.25rem 0.5rem; margin: 0; padding: 0.5rem 0; border-top: 1px solid var(--line) }

.mine li > button {
  flex: 1 1 16rem;
  display: grid;
  grid-template-columns: auto minmax(0, 1fr);
  gap: 0.2rem 0.75rem;
  padding: 0.25rem;
  border-radius: var(--radius);
  text-align: start;
}

.mine li > button:hover { background: var(--line) }
.mine .name { align-self: end }
.mine .stars { align-self: start }
.thumbnail { grid-row: span 2; width: 4.5rem; height: 3.5rem }
.thumbnail path { fill: #24505f; stroke: #8fb3bd; stroke-width: 0.08 }
.thumbnail circle { fill: #e8e2cf }

dialog.rename { width: 28rem }

/* A frame's name shows just as it was typed. */
.name, .confirm h2 { white-space: pre-wrap; overflow-wrap: anywhere }

/* The help sheet */

.help, header nav button { border: 0; background: var(--glass) }
dialog { width: 36rem; background: var(--deep) }
dialog h2 { outline: none }

@media (max-width: 60rem) {
  main { grid-template: none / minmax(0, 1fr); align-content: start; height: auto; padding: 0.5rem }
  main > header { row-gap: 0.3rem }
  h1 { font-size: 1.4rem }
  [role="tablist"] { order: 1; width: 100% }
  [role="tab"] { padding-inline: 0 }
  .water { height: min(80vw, 72dvh); margin-inline: -0.5rem }
  .tools { width: 100% }
  .tools button { padding-inline: 0 }
  .dock { flex-direction: column; align-items: stretch; width: 100% }
  .selection { justify-content: center }
  .slate { max-height: none }
  /* The buttons and the verdict come first, to be in view with the frame. */
  .edits { order: -3 }
  .slate [role="status"], .best { order: -2 }
  .basket { order: -1 }
}
