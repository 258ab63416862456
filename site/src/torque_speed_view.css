figure { --ink: light-dark(#b45309, #f7ae55); --tone: var(--pass) }
figure.fails { --tone: var(--fail) }
figcaption { display: flex; flex-wrap: wrap; gap: 0.1rem 1.25rem; justify-content: center }

.drawing { height: 15rem }
polygon { fill: var(--pass); fill-opacity: 0.08; stroke: var(--muted-foreground); stroke-dasharray: 5 4 }

.for-move::before { width: 1rem; border-top: 2px solid var(--ink) }
.for-motor::before { width: 1rem; border-top: 1.5px dashed }
