.masthead {
  display: flex;
  flex-wrap: wrap;
  gap: 0.5rem 0.75rem;
  align-items: center;
  padding-block: 0.85rem;
}

.masthead > svg { flex: none; width: 2.4rem; height: 2.4rem }
.masthead > svg rect { fill: var(--primary) }

.masthead > svg path {
  fill: none;
  stroke: var(--primary-foreground);
  stroke-width: 2.6;
  stroke-linecap: round;
}

.masthead hgroup { flex: 1 1 17rem; display: grid; gap: 0 }
.masthead h1 { margin: 0; font-size: 1.2rem }
.masthead p { margin: 0; color: var(--muted-foreground); font-size: 0.85rem }

nav { display: flex }
.example { display: grid; padding-block: 0.3rem; text-align: start }
.example small { color: var(--muted-foreground) }

@media (max-width: 40rem) {
  nav { order: 1; flex: 1 1 100%; justify-content: space-between }
}

@media print {
  .masthead :global(button) { display: none }
}
