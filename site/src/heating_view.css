figure { --ink: var(--pass); --tone: var(--fail) }
figure.fails { --ink: var(--fail) }
figcaption { margin-inline-start: var(--level-width); text-align: center }

.drawing { height: 10rem }
rect { fill: var(--fail); opacity: 0.08 }
line { stroke: var(--fail); stroke-dasharray: 5 4 }
