@import "stet/look";
@import "./plots.css";

@palette { color: #1f62d0; gray: cool }

:root {
  --radius: 10px;
  --paper: light-dark(#f3f5f8, #0d1117);
  --pass: light-dark(#14753f, #5fd08d);
  --fail: light-dark(#c22a2a, #ff8a80);
  --font-math: "STIX Two Text", Cambria, "Times New Roman", serif;
  --caption-width: 8rem;
  --level-width: 3.5rem;
}

/* A phase has the same tint wherever it's shown: gray for a ramp, and a color for a limit. */
.phase-1, .phase-3, .phase-5, .phase-7 { --phase: light-dark(#8793a6, #78869c) }
.phase-2, .phase-6 { --phase: light-dark(#8a5ce6, #a685f5) }
.phase-4 { --phase: light-dark(#12a3ad, #35bcc6) }

[class*="phase-"] {
  --phase-fill: color-mix(in oklab, var(--phase) 30%, var(--card));
  --phase-wash: color-mix(in oklab, var(--phase) 8%, transparent);
}

:root, body { background: var(--paper) }

.page { max-width: 94rem; margin-inline: auto; padding: 0 1.25rem 2rem }

main {
  display: grid;
  grid-template: "inputs answers" auto "inputs details" 1fr / 20.25rem minmax(0, 1fr);
  gap: 0.75rem 1.25rem;
}

.answers { grid-area: answers }
.details { grid-area: details; display: grid; grid-template-columns: minmax(0, 1fr); gap: 0.75rem }

.panel {
  display: grid;
  grid-template-columns: minmax(0, 1fr);
  gap: 0.75rem;
  padding: 1rem;
  border: 1px solid var(--border);
  border-radius: var(--radius);
  background: var(--card);
}

.panel > header { display: flex; flex-wrap: wrap; gap: 0.5rem; align-items: center }
.panel > header hgroup { flex: 1 1 20rem; display: grid; gap: 0.1rem }
.panel > header h2 { margin: 0; font-size: 1.05rem }
.panel > header p { margin: 0; color: var(--muted-foreground); font-size: 0.85rem }

.panel > div > h3 { margin: 0.25rem 0 0.15rem; font-size: 0.92rem }

/* A key says what the letters or the lines near it stand for. */
.key { max-width: none; margin: 0 0 0.6rem; color: var(--muted-foreground); font-size: 0.85rem }

.key sub { font-style: normal; line-height: 0 }
.key var {
  color: var(--foreground);
  font-family: var(--font-math);
  font-size: 1.15em;
  white-space: nowrap;
}

.panel tr { --row-background: var(--card) }
.panel th { background: var(--card) }
.panel table { font-variant-numeric: tabular-nums }
.panel :is(td, th) { height: auto; padding-block: 0.35rem }

.assumptions { padding: 0.5rem 1rem; color: var(--muted-foreground); font-size: 0.85rem }
.assumptions h2 { margin: 0 0 0.3rem; font-size: 0.92rem }

/* The form stays beside whichever result is being read. */
.inputs {
  grid-area: inputs;
  align-self: start;
  position: sticky;
  top: 0;
  max-height: 100dvh;
  padding: 0.5rem 0.25rem 1rem;
  overflow-y: auto;
  scrollbar-width: thin;
}

main > [inert] {
  opacity: 0.35;
  filter: grayscale(1);
  transition: opacity 0.2s 0.2s, filter 0.2s 0.2s;
}

/* A hint lies over the field above its own, which still has to take a click. */
.hint { pointer-events: none }

/* It can name every field, so it keeps to the answers' column, where it can't cover the form. */
.stale {
  grid-area: details;
  align-self: end;
  position: sticky;
  bottom: 1.5rem;
  z-index: 5;
  width: fit-content;
  margin: 0 auto;
  padding: 0.6rem 1rem;
  border-radius: var(--radius);
  background: var(--foreground);
  color: var(--background);
}

@media (max-width: 58rem), print {
  .page { padding-inline: 0.75rem }
  main { grid-template: "answers" "inputs" "details" / minmax(0, 1fr) }
  .inputs { position: static; max-height: none; overflow: visible }
  .stale { position: fixed; inset-inline: 1rem }
}
