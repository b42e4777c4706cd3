@import "stet/look";

@palette { color: #777777 }

/* Everything is gray, except what stands for a tower. */
:root {
  --night: #0b0b0b;
  --silver: #ececec;
  --pewter: #a6a6a6;
  --tint: #7cc8f2;
  --radius: 0;
  --font-sans: "Iowan Old Style", "Palatino Linotype", Palatino, Georgia, "Liberation Serif", serif;
  --font-heading: var(--font-sans);
  background: var(--night);
}

main {
  display: grid;
  grid-template: minmax(0, 1fr) auto / minmax(0, 1fr);
  height: 100dvh;
  background: var(--night);
  color: var(--silver);
  font-size: 1rem;
  outline: none;
  user-select: none;
}

main :is(h1, h2, p) { margin: 0 }
.picture { position: relative; overflow: hidden; container-type: size }
canvas { position: absolute; inset: 0; width: 100%; height: 100% }
.stage { cursor: grab; touch-action: none }
.stage.aimed { cursor: pointer }
.corner { position: absolute; top: 0.75rem; right: 0.75rem; display: flex; gap: 4px; font-size: 0.9rem }

dialog { width: min(42rem, 94vw); max-width: none; border: 4px double var(--pewter); background: var(--night); color: var(--silver); font-size: 1.05rem }
dialog h2 { font-size: 1.8rem; font-style: italic }
dialog .shortcuts { display: block; columns: 14rem; font-size: 0.95rem }
dialog li { margin-bottom: 0.5rem }
/* This takes the focus, so it stays in sight, and a long help still opens at its top. */
dialog .ticket { position: sticky; bottom: 0; width: 100%; box-shadow: 0 0.5rem 0 1rem var(--night) }

button {
  height: auto;
  padding: 0.4rem 0.9rem;
  border: 1px solid #6a6a6a;
  background: #171717;
  color: var(--silver);
  font: inherit;
  cursor: pointer;
}
button:hover { border-color: white; background: #2b2b2b }
button[aria-disabled="true"] { opacity: 0.55; cursor: default }
button:focus-visible, input:focus-visible { outline: 2px solid white; outline-offset: 2px }
button.ticket { padding: 0.6rem 1.5rem; background: var(--silver); color: var(--night); font-weight: 700 }
button.ticket:hover { background: white }

.billing, legend {
  color: var(--pewter);
  font-size: 0.75rem;
  font-weight: 400;
  letter-spacing: 0.18em;
  text-transform: uppercase;
}

/* The title and the intertitles */

.ornate {
  position: relative;
  display: grid;
  place-content: center;
  justify-items: center;
  gap: 1rem;
  padding: 2.6rem 2.4rem;
  background: var(--night);
  outline: 4px double var(--pewter);
  outline-offset: -16px;
  text-align: center;
  text-wrap: balance;
}
.ornate::before, .ornate::after {
  content: "◇ ◆ ◇" / "";
  position: absolute;
  left: 50%;
  translate: -50%;
  padding: 0 0.8rem;
  background: var(--night);
  font-size: 14px;
  line-height: 28px;
}
.ornate::before { top: 0 }
.ornate::after { bottom: 0 }

.title { position: absolute; top: 50%; left: 3vw; translate: 0 -50%; width: 23rem }
.title h1 { font-size: 3.1rem; font-style: italic; font-weight: 700; line-height: 1 }
.tinted { color: var(--tint) }

.summers { display: grid; grid-template-columns: 1fr 1fr; gap: 6px; width: 100% }
.summers button { flex-direction: column; gap: 0; padding: 0.4rem 0.3rem; line-height: 1.2; white-space: normal }
.summers span { font-size: 0.95em; font-weight: 700; white-space: nowrap }
.summers small { color: inherit; font-size: 0.8rem; font-style: italic; text-wrap: balance }
.title .summers button { background: var(--silver); color: var(--night) }
.title .summers button:hover { background: white }

.intertitle {
  position: absolute;
  inset: 0;
  display: grid;
  place-content: center;
  justify-items: center;
  gap: 1rem;
  background: rgb(0 0 0 / 0.62);
  animation: appear 0.25s;
}
.intertitle .ornate { width: min(50rem, 92vw); min-height: min(24rem, 42dvh, 70cqh) }
.intertitle h2 { font-size: clamp(1.4rem, 5.6vmin, 3rem); font-weight: 400; line-height: 1.15 }
.intertitle p { font-size: clamp(1.1rem, 3.8vmin, 2rem); font-style: italic; animation: appear 0.3s 0.6s backwards }

@keyframes appear { from { opacity: 0 } }

/* The controls */

footer { display: flex; flex-wrap: wrap; align-items: center; gap: 0.5rem 1.25rem; padding: 0.6rem 1rem 0.8rem }
footer fieldset { display: flex; flex-flow: row wrap; gap: 4px; min-width: 0; margin: 0; padding: 0; border: 0 }
footer legend { margin-bottom: 0.25rem; padding: 0 }
footer fieldset button { flex: 1 1 4.9rem; flex-direction: column; gap: 0; padding: 0.4rem 0.1rem; white-space: nowrap }
footer small { display: flex; align-items: center; gap: 0.2em; color: inherit; font-size: 0.8rem; font-style: italic }
footer small svg { width: 0.95em; height: 0.95em }
.lures { flex: 3 1 18rem; container-type: inline-size }
/* A long note shrinks to fit its button, so that no button moves from under the player's hand. */
.lures button { min-width: 0 }
.lures small { min-height: 1lh }
.lures .long { font-size: min(1em, 3.75cqw) }
.towers { flex: 7 1 36rem }
.towers .in_shot { border-color: #3d6680; color: var(--tint) }
.towers .in_mirror { border-color: white; background: black; box-shadow: inset 0 0 0 2px black, inset 0 0 0 3px var(--pewter); color: var(--tint) }
.towers .in_mist { border-color: white; background: #484848; color: #b9e2fa }
.towers :is(.out_of_shot, .falling) { border-color: var(--tint); background: var(--tint); color: var(--night) }
.towers :is(.unseen, .close_shave) { border-style: dashed }
.towers .close_shave { border-color: white }
.towers .close_shave small { font-weight: 700 }
.towers .filmed { background: var(--silver); color: var(--night) }
/* The player plans by these while a tower falls, so they lose some color and keep their contrast. */
.towers button[aria-disabled="true"] { opacity: 1 }
.towers :is(.in_shot, .in_mirror, .in_mist)[aria-disabled="true"] { border-color: #6a6a6a; color: #d0d0d0 }
.towers .out_of_shot[aria-disabled="true"] { border-color: #a3c0d1; background: #a3c0d1 }
.towers .unseen { color: var(--pewter) }

.lookout { display: flex; flex: 1 1 20rem; align-items: center; gap: 0.6rem }
.lookout svg { flex: none; width: 5rem }
.lookout .face { fill: #232323; stroke: var(--pewter) }
.lookout .gaze { fill: var(--silver) }
.lookout .goal { fill: none; stroke: white; stroke-width: 2; stroke-dasharray: 4 3 }
.lookout .mirror { fill: black; stroke: var(--silver); stroke-width: 2 }
.lookout .mirror.misted { fill: #404040; stroke: #7a7a7a }
.lookout .mirror-goal { fill: none; stroke: white; stroke-width: 2; stroke-dasharray: 1.5 2.5 }
.lookout .tower { fill: #2f97dc }
.lookout text { fill: white; font-size: 19px; font-weight: 700; text-anchor: middle; mix-blend-mode: difference }
.lookout p { padding: 0 0.35rem; white-space: nowrap }
.lookout [role="status"] { font-size: 1.2rem; font-weight: 700; line-height: 1.25; white-space: normal; text-wrap: balance }
.lookout [role="timer"] { font-style: italic; font-variant-numeric: tabular-nums lining-nums }
.alarmed [role="timer"] { background: var(--silver); color: var(--night) }
.alarmed .face { stroke: white; stroke-width: 4 }

/* The premiere */

.screen {
  inset: 40% auto auto 50%;
  translate: -50% -50%;
  width: min(92cqw, 98cqh);
  height: min(69cqw, 73.5cqh);
  box-shadow: 0 0 0 5px black, 0 0 5rem rgb(255 255 255 / 0.22);
}

.caption { flex: 1 0 100%; align-content: center; min-height: 2.8rem; font-size: clamp(1.05rem, 3vw, 1.6rem); font-style: italic; line-height: 1.2; text-align: center }
.caption.ovation { color: var(--tint); font-weight: 700 }
.projector { display: flex; align-items: center; gap: 0.75rem; width: min(48rem, 100%); margin-inline: auto; font-size: 0.9rem }
.projector button { flex: none; min-width: 6.6rem }
.projector input { flex: 1; min-width: 0; accent-color: var(--silver) }

.newsstand { position: absolute; inset: 0; display: grid; padding: 1rem; overflow: hidden auto; background: rgb(0 0 0 / 0.55) }
.newsstand article {
  display: grid;
  gap: 0.8rem;
  width: min(36rem, 100%);
  margin: auto;
  padding: 1.4rem clamp(1rem, 4vw, 2.2rem) 1.8rem;
  rotate: -1.5deg;
  background: #e2e2e2;
  box-shadow: 0 1rem 3rem black;
  color: var(--night);
  font-size: clamp(1rem, 2.4vmin, 1.2rem);
  text-align: center;
  animation: hot-off-the-press 0.7s ease-out;
}
.masthead { border-bottom: 4px double; font-size: 1.4em; font-style: italic; font-weight: 700 }
.newsstand h2 { font-size: clamp(1.8rem, 6.5vmin, 3.2rem); font-variant: small-caps; font-weight: 700; line-height: 1 }
.score { padding: 0.2rem; border-block: 1px solid; font-weight: 700 }
.highlights, .shaves { display: flex; flex-wrap: wrap; align-items: center; justify-content: center; gap: 4px; font-size: 0.95rem }
.highlights:empty { display: none }
.highlights button { border-color: var(--night); background: var(--tint); color: var(--night) }
.shaves p { padding-inline: 0.3rem; font-weight: 700 }
.shaves button { border: 1px dashed var(--night); background: white; color: var(--night) }
.encore { display: flex; flex-wrap: wrap; align-items: center; justify-content: center; gap: 0.3rem 0.8rem }
.new-best { font-style: italic; font-weight: 700 }
.again { padding: 0.6rem 1.5rem; font-weight: 700 }
.newsstand button:focus-visible { outline-color: var(--night) }

@keyframes hot-off-the-press { from { rotate: -540deg; scale: 0 } }

@media (prefers-reduced-motion: reduce) {
  .newsstand article { animation: none }
}

/* Small screens */

@media (max-width: 44rem), (max-height: 30rem) {
  footer { gap: 0.25rem 0.6rem; padding: 0.4rem 0.5rem; font-size: 0.9rem; line-height: 1.25 }
  footer fieldset button { flex-basis: 4.6rem; padding-block: 0.25rem }
  footer small { font-size: 0.72rem }
  dialog { padding: 1rem; font-size: 0.95rem }
  .lookout svg { width: 3.2rem }
  .lookout [role="status"] { font-size: 1rem }
}

/* On a phone the winder has a row to itself. */
@media (max-width: 32rem) {
  .projector { flex-wrap: wrap; justify-content: center; gap: 0.25rem 0.5rem }
  .projector input { flex-basis: 100%; order: -1 }
  .projector button { flex: 1 }
}

/* The whole paper shows at once, even with a button for each tower. */
@container (max-width: 30rem) or (max-height: 44rem) {
  .newsstand article { gap: 0.5rem; padding-block: 0.8rem 1rem; font-size: 1rem }
}

@container (max-width: 30rem) {
  .newsstand { padding: 3.25rem 0.6rem 0.25rem }
  .newsstand article { gap: 0.35rem; padding: 0.4rem 0.6rem 0.6rem; rotate: -0.7deg; font-size: 0.875rem; line-height: 1.25 }
  .newsstand h2 { font-size: 1.5rem }
  .highlights, .shaves { font-size: 0.85rem }
  .newsstand :is(.highlights, .shaves) button { padding: 0.3rem 0.4rem }
  .again { padding: 0.45rem 0.8rem }
}

@media (max-height: 30rem) {
  .title { gap: 0.5rem; padding-block: 2.2rem }
  .title h1 { font-size: 1.8rem }
  .towers legend { position: absolute; opacity: 0; pointer-events: none }
}

/* In a low picture, the card stands beside the corner's buttons, and "Go on" below them. */
@container (max-height: 16rem) {
  .intertitle { grid-template: minmax(0, 1fr) / minmax(0, 1fr) 9.75rem; align-items: end; gap: 0.25rem; padding: 0.25rem 0.5rem }
  .intertitle .ornate { width: 100%; height: 100%; gap: 0.25rem; padding: 0 0.75rem; outline-offset: -6px }
  .intertitle .ornate::before, .intertitle .ornate::after { content: none }
  .intertitle :is(h2, p) { font-size: clamp(1rem, 3.4cqw, 1.4rem); line-height: 1.15 }
}

@media (max-aspect-ratio: 1) {
  .title { top: auto; bottom: 0; left: 0; translate: none; width: 100%; gap: 0.7rem }
  .title h1 { font-size: 1.9rem }
  .act-title .stage { height: calc(100% - 16rem) }
}
