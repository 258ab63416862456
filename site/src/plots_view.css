.lane {
  display: grid;
  grid-template-columns: var(--caption-width) minmax(0, 1fr);
  column-gap: var(--level-width);
  padding-inline-end: 0.75rem;
}

.track { grid-column: 2; position: relative }

.position { --ink: light-dark(#1f62d0, #79b0ff) }
.speed { --ink: light-dark(#0a7b83, #4fd1d9) }
.acceleration { --ink: light-dark(#7445cf, #b99bff) }
.jerk { --ink: light-dark(#b0357f, #f58cc8) }
.torque { --ink: light-dark(#b45309, #f7ae55) }

.caption { align-self: center }
.caption p { margin: 0; white-space: nowrap }
h3 { margin: 0; color: var(--ink); font-size: 0.82rem; line-height: 1.2 }

.reading {
  font-size: 1.05rem;
  font-weight: 600;
  line-height: 1.35;
  font-variant-numeric: tabular-nums;
}

.reading small { color: var(--muted-foreground); font-size: 0.75rem; font-weight: 400 }
.legend { color: var(--muted-foreground); font-size: 0.72rem; line-height: 1.35 }
.legend::before { width: 1rem; border-top: 1.5px dashed }
.legend.dotted::before { border-top: 2px dotted }

.drawing {
  height: 4.2rem;
  margin-block: 0.65rem;
  cursor: crosshair;
  touch-action: pan-y;
  user-select: none;
}

.torque .drawing { height: 5.6rem; margin-block: 0.7rem }
.torque svg { clip-path: inset(-8% -1%) }
rect { fill: var(--phase-wash) }
.guide { stroke: var(--muted-foreground); stroke-width: 1; stroke-dasharray: 5 4 }
.guide.dotted { stroke-width: 1.5; stroke-dasharray: 0.1 4; stroke-linecap: round }

.level { pointer-events: none }
.times { height: 1rem }
.times .tick { top: 0.25rem }

.playhead { position: absolute; inset-block: 0; pointer-events: none }

.playhead::before {
  content: "";
  position: absolute;
  inset-block: -0.7rem;
  border-left: 1px solid var(--foreground);
  translate: -50%;
  opacity: 0.5;
}

.marker { --marker-size: 0.65rem; --tone: var(--ink) }

.numbers { display: flex; height: 1.15rem; border-radius: 4px; overflow: hidden }

.numbers span {
  background: var(--phase-fill);
  box-shadow: inset -1px 0 var(--card);
  font-size: 0.7rem;
  font-weight: 700;
  line-height: 1.15rem;
  text-align: center;
}

.now {
  margin: 0;
  line-height: 1.15rem;
  font-weight: 600;
  font-variant-numeric: tabular-nums;
  white-space: nowrap;
}

/* The slider is wider than the plots by its thumb, so that the thumb stays under the playhead. */
input {
  max-width: none;
  width: calc(100% + 1rem);
  height: 1.4rem;
  min-height: 0;
  margin: 0 -0.5rem;
}

@media (max-width: 40rem) {
  .now { grid-column: 1 / -1; margin-bottom: 0.3rem }
  .lane { grid-template-columns: var(--level-width) minmax(0, 1fr); column-gap: 0 }

  .caption {
    grid-column: 1 / -1;
    display: flex;
    flex-wrap: wrap;
    column-gap: 0.6rem;
    align-items: baseline;
    margin-top: 0.5rem;
  }

  .reading { flex: 1; font-size: 0.9rem }
  .torque .reading { flex-basis: 60% }
  .times .tick:nth-child(even) { display: none }
}
