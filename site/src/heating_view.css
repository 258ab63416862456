figure { --ink: var(--pass); margin: 0 }
figure.fails { --ink: var(--fail) }

figcaption {
  margin-inline-start: var(--level-width);
  color: var(--muted-foreground);
  font-size: 0.78rem;
  text-align: center;
}

.drawing {
  position: relative;
  height: 10rem;
  margin-block: 0.25rem 1.6rem;
  margin-inline: var(--level-width) 0.75rem;
  border-bottom: 1px solid var(--border);
}

svg { display: block; width: 100%; height: 100%; overflow: visible }
svg * { vector-effect: non-scaling-stroke }
rect { fill: var(--fail); opacity: 0.08 }
polygon { fill: var(--ink); opacity: 0.12 }
polyline { fill: none; stroke: var(--ink); stroke-width: 2; stroke-linejoin: round }
line { stroke: var(--fail); stroke-dasharray: 5 4 }

.level, .move {
  position: absolute;
  color: var(--muted-foreground);
  font-size: 0.7rem;
  line-height: 1;
}

.level { right: calc(100% + 0.5rem); translate: 0 -50% }
.move { top: calc(100% + 0.45rem); translate: -50% }

.crossing {
  position: absolute;
  width: 0.8rem;
  height: 0.8rem;
  border: 2px solid var(--card);
  border-radius: 50%;
  background: var(--fail);
  translate: -50% -50%;
}
