.summary { display: grid; grid-template-columns: repeat(4, 1fr); gap: 0.75rem }

article {
  --tone: var(--pass);
  display: flex;
  flex-direction: column;
  gap: 0.3rem;
  min-width: 0;
  padding: 0.8rem 1rem;
  border: 1px solid var(--border);
  border-radius: var(--radius);
  background: var(--card);
}

article.fails {
  --tone: var(--fail);
  border-color: var(--fail);
  background: color-mix(in oklab, var(--fail) 6%, var(--card));
}

h2 {
  margin: 0;
  color: var(--muted-foreground);
  font-size: 0.72rem;
  font-weight: 700;
  letter-spacing: 0.07em;
  text-transform: uppercase;
}

p { margin: 0 }

.figure {
  font-size: 1.75rem;
  font-weight: 650;
  line-height: 2.35rem;
  font-variant-numeric: tabular-nums;
  overflow-wrap: anywhere;
}

.verdict {
  display: flex;
  gap: 0.4rem;
  align-items: center;
  color: var(--tone);
  font-size: 1.15rem;
  line-height: 1.8rem;
}

.detail { color: var(--muted-foreground); font-size: 0.82rem; line-height: 1.35 }
button { align-self: start; margin-top: 0.2rem }
.mends { display: flex; flex-wrap: wrap; gap: 0.15rem 0.35rem }

.gauge { height: 0.25rem; border-radius: 1rem; background: var(--border); overflow: hidden }
.gauge div { height: 100%; background: var(--tone) }

@media (max-width: 74rem) {
  .summary { grid-template-columns: repeat(2, 1fr) }
}

@media (max-width: 30rem) {
  article { padding: 0.7rem 0.75rem }
  .figure:not(.verdict) { font-size: 1.4rem }
  .verdict { font-size: 1rem }
}

/* The advice changes as a search ends. It has room for its longest, so that nothing below jumps. */
.advice { min-height: 3lh; line-height: 1.125rem }
@media (max-width: 30rem) { .advice { min-height: 4lh } }
@media (max-width: 23rem) { .advice { min-height: 5lh } }
