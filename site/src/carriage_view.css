svg { display: block; width: 100% }
.motor { fill: light-dark(#394456, #55637a) }
.belt { fill: none; stroke: var(--muted-foreground); stroke-width: 1.5; opacity: 0.7 }
.rail { fill: var(--border) }
.stop { fill: var(--muted-foreground) }

.pulley {
  fill: var(--card);
  stroke: var(--muted-foreground);
  stroke-width: 2;
  stroke-linecap: round;
}

.strobe { stroke: var(--muted-foreground); stroke-width: 1.5; opacity: 0.4 }
.strobe.passed { stroke: var(--primary-text); opacity: 1 }
.body { fill: var(--primary) }

.push {
  fill: none;
  stroke: var(--primary-foreground);
  stroke-width: 2.5;
  stroke-linecap: round;
  stroke-linejoin: round;
}

.pace { color: var(--muted-foreground); font-size: 0.78rem }
button { min-width: 4.75rem }
