figure { --ink: light-dark(#b45309, #f7ae55); --tone: var(--pass); margin: 0 }
figure.fails { --tone: var(--fail) }

.drawing {
  position: relative;
  height: 15rem;
  margin-block: 0.25rem 1.6rem;
  margin-inline: var(--level-width) 0.75rem;
  border-bottom: 1px solid var(--border);
}

svg { display: block; width: 100%; height: 100%; overflow: visible }
svg * { vector-effect: non-scaling-stroke }
polygon { fill: var(--pass); fill-opacity: 0.08; stroke: var(--muted-foreground); stroke-dasharray: 5 4 }
polyline { fill: none; stroke: var(--ink); stroke-width: 2; stroke-linejoin: round }
line { stroke: var(--muted-foreground); opacity: 0.45 }

.torque-label, .rpm-label {
  position: absolute;
  color: var(--muted-foreground);
  font-size: 0.7rem;
  line-height: 1;
}

.torque-label { right: calc(100% + 0.5rem); translate: 0 -50% }
.rpm-label { top: calc(100% + 0.45rem); translate: -50% }

.mark, .for-mark::before {
  width: 0.8rem;
  height: 0.8rem;
  border: 2px solid var(--card);
  border-radius: 50%;
  background: var(--tone);
}

.mark { position: absolute; translate: -50% -50% }

figcaption {
  display: flex;
  flex-wrap: wrap;
  gap: 0.1rem 1.25rem;
  justify-content: center;
  color: var(--muted-foreground);
  font-size: 0.78rem;
}

figcaption [class*="for-"]::before {
  content: "";
  display: inline-block;
  margin-inline-end: 0.35rem;
  vertical-align: middle;
}

.for-move::before { width: 1rem; border-top: 2px solid var(--ink) }
.for-motor::before { width: 1rem; border-top: 1.5px dashed }
