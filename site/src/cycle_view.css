section {
  display: flex;
  flex-wrap: wrap;
  gap: 0.3rem 1.5rem;
  align-items: center;
  margin-top: 0.75rem;
  padding: 0.6rem 1rem;
  border: 1px solid var(--border);
  border-radius: var(--radius);
  background: var(--card);
}

h2 {
  margin: 0;
  color: var(--muted-foreground);
  font-size: 0.72rem;
  font-weight: 700;
  letter-spacing: 0.07em;
  text-transform: uppercase;
}

/* It's as tall while it searches as with an offer, so that the plots below don't jump. */
.outcome {
  display: flex;
  flex: 1 1 30rem;
  flex-wrap: wrap;
  gap: 0.5rem 1.5rem;
  align-items: center;
  justify-content: space-between;
  min-width: 0;
  min-height: 2.6rem;
}

p { max-width: none; margin: 0; font-size: 0.85rem }
dl { display: flex; flex-wrap: wrap; gap: 0.3rem 1.5rem; margin: 0 }
dt { color: var(--muted-foreground); font-size: 0.75rem; font-weight: 400; line-height: 1.1rem }
dd { margin: 0; font-weight: 600; line-height: 1.4rem; font-variant-numeric: tabular-nums }

/* Here the form is below it, and mustn't jump either. */
@media (max-width: 58rem) { .outcome { min-height: 5.2rem } }
@media (max-width: 30rem) { .outcome { min-height: 8rem } }
