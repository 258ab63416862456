/* What every plot has. Each view's own sheet gives its height and its colors: --ink for the line,
   and --tone for the marker. */

.drawing { position: relative }
.drawing svg { display: block; width: 100%; height: 100%; overflow: visible }
.drawing svg * { vector-effect: non-scaling-stroke }

/* A plot that stands alone has room round it for its labels, and a caption below. */
.framed { margin: 0 }
.framed figcaption { color: var(--muted-foreground); font-size: 0.78rem }

.framed .drawing {
  margin-block: 0.25rem 1.6rem;
  margin-inline: var(--level-width) 0.75rem;
  border-bottom: 1px solid var(--border);
}

/* With :where, a class of the view's own can restyle one of these lines. */
:where(.drawing) polyline { fill: none; stroke: var(--ink); stroke-width: 2; stroke-linejoin: round }
.drawing .area { fill: var(--ink); opacity: 0.12 }
.drawing .zero { stroke: var(--muted-foreground); opacity: 0.45 }

/* A level is a label to the left of the plot, and a tick is one below it. */
.level, .tick {
  position: absolute;
  color: var(--muted-foreground);
  font-size: 0.7rem;
  line-height: 1;
  white-space: nowrap;
}

.level { right: calc(100% + 0.5rem); translate: 0 -50% }
.tick { top: calc(100% + 0.45rem); translate: -50% }

.marker, .for-marker::before {
  width: var(--marker-size, 0.8rem);
  height: var(--marker-size, 0.8rem);
  border: 2px solid var(--card);
  border-radius: 50%;
  background: var(--tone);
}

.marker { position: absolute; translate: -50% -50% }

/* A legend's entry begins with a sample of what it names. */
.swatch::before {
  content: "";
  display: inline-block;
  margin-inline-end: 0.35rem;
  vertical-align: middle;
}
