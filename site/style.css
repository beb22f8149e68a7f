@import "stet/look";
@palette { color: #8a63d2 }

:root {
  --cream: #f1dfb8;
  --silver: #d4dcf2;
  --night: #120d22;
  --font-heading: "Iowan Old Style", Palatino, Georgia, serif;
}

html, body { height: 100%; overflow: hidden; background: var(--night); }

canvas { position: fixed; inset: 0; width: 100%; height: 100%; touch-action: none; cursor: crosshair; }

/* A note's color, for a name, its line or a note on offer. Each gives its own hue. */
.tinted { color: hsl(var(--note-hue) 95% 76%); }

.tethers { position: fixed; inset: 0; width: 100%; height: 100%; opacity: 0.8; pointer-events: none; }
.tethers line { stroke: currentColor; }

.name {
  position: fixed;
  translate: -50% -50%;
  display: flex;
  align-items: center;
  gap: 0.2rem;
  min-height: 0;
  padding: 0.2rem 0.55rem;
  border: 1px solid color-mix(in srgb, currentColor 55%, transparent);
  border-radius: 1rem;
  background: rgb(18 13 34 / 0.72);
  font: 600 0.8rem/1.25 var(--font-heading);
  text-align: center;
  white-space: nowrap;
  animation: appear 1s;
}

/* The gem fits in the room that any name has, so a name doesn't move when it's held. */
.name[aria-pressed="true"] { gap: 1px; padding-inline: 0.25rem; }
.name svg { width: 0.65rem; height: 0.65rem; }

.name:has(small) { padding-inline: 0.35rem; border-radius: 0.6rem; }
.name small { display: block; font: 400 0.65rem/1.25 var(--font-sans); color: inherit; }

/* It lies over the rock, so it mustn't take a tap that's meant for a cave. */
.name.silent { color: hsl(var(--note-hue) 30% 70%); border-style: dashed; font-weight: 400; pointer-events: none; }

.name.picked { border-color: white; box-shadow: 0 0 0 1px white; }

@keyframes appear { from { opacity: 0; } }

.toasts { --toasts-inset: 1rem 1rem auto auto; }
.toast { background: var(--night); color: var(--cream); }

/* saving.stet's button would only repeat the ×, and push its message down over the drips. */
.toast button:has(~ button), .toast kbd { display: none; }

@media (max-width: 44rem) and (orientation: portrait) {
  main:not(:has(.offer)) .toasts { --toasts-inset: 9rem 1rem auto auto; }
}

/* In a wide window, a message keeps to the sky on the right of the summit. */
@media (orientation: landscape) {
  .toasts { max-width: calc(50vw - 2rem); }
}

main > .alert { position: fixed; top: 45%; left: 50%; translate: -50%; }

main > header {
  position: fixed;
  top: 1.25rem;
  left: 1.5rem;
  max-width: 25rem;
  margin-right: 1rem;
  color: var(--silver);
  pointer-events: none;
}

main > header h1 { margin: 0; font: italic 400 1.9rem/1.2 var(--font-heading); color: var(--cream); }
main > header p { margin: 0.4rem 0 0; font-size: 0.85rem; }

/* The mountain is fitted around the text, so both hints take up room, and it doesn't jump. */
.hints { display: grid; }
.hints p { grid-area: 1 / 1; }
.hints .unseen { visibility: hidden; }

main > footer {
  position: fixed;
  inset: auto 0 0;
  display: grid;
  grid-template-columns: minmax(0, 36rem);
  justify-content: center;
  align-items: center;
  gap: 0.75rem clamp(0.75rem, 10vw - 3rem, 2rem);
  padding: 0 clamp(0.5rem, 5vw - 1.25rem, 1.25rem) clamp(0.1rem, 4vh - 0.9rem, 1.25rem);
  color: var(--silver);
}

.sliders { display: flex; gap: clamp(0.75rem, 5vw - 1.25rem, 1.5rem); }
.sliders label { flex: 1; gap: 0.1rem; white-space: nowrap; font-size: 0.8rem; color: inherit; }
.sliders input { width: 100%; min-width: 0; margin: 0; }
.tools { display: flex; justify-content: center; gap: 0.25rem; }
.tools .sound { min-width: 6rem; }
.tools .sound, .tools .tune { padding-inline: 0.6rem; }
.tools .tune[aria-pressed="true"] { background: var(--cream); color: var(--night); }

/* A row holds two octaves, or three where there's room. */
.offer { grid-column: 1 / -1; display: grid; grid-template-columns: repeat(10, 1fr); gap: 2px; }
.offer .no-target { grid-column: span 3; color: var(--silver); }

.offer button {
  min-height: 1.9rem;
  border: 1px solid color-mix(in srgb, currentColor 55%, transparent);
  border-radius: 0.4rem;
  background: rgb(18 13 34 / 0.72);
  font: 600 0.8rem/1 var(--font-heading);
  text-align: center;
}

.offer button:disabled { opacity: 0.3; }
.offer button[aria-pressed="true"] { border-color: white; background: color-mix(in srgb, currentColor 35%, var(--night)); }

/* One row of controls leaves more of the window to the mountain. */
@media (min-width: 35.5rem), (max-height: 480px) {
  main > footer { grid-template-columns: minmax(0, 36rem) auto; }
  .offer { grid-template-columns: repeat(15, 1fr); }
}

/* A phone on its side has little sky for the header. */
@media (max-height: 480px) {
  main > header { top: 0.5rem; max-width: 13rem; }
  main > header h1 { font-size: 1.2rem; }
  main > header p { font-size: 0.7rem; }
  main > footer { row-gap: 0.2rem; }
  .offer button { min-height: 1.7rem; }
}
