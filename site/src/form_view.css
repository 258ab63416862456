form {
  display: grid;
  grid-template-columns: repeat(auto-fit, minmax(min(17rem, 100%), 1fr));
  gap: 1rem 2rem;
  align-items: start;
  max-width: none;
}

fieldset { display: grid; gap: 0.3rem; margin: 0; padding: 0; border: 0; min-width: 0 }

legend {
  margin-bottom: 0.4rem;
  padding: 0;
  color: var(--muted-foreground);
  font-size: 0.72rem;
  font-weight: 700;
  letter-spacing: 0.07em;
  text-transform: uppercase;
}

.entry { display: grid; grid-template-columns: 1fr 10rem; gap: 0.5rem; align-items: center }
.entry label { font-size: 0.85rem; font-weight: 400; cursor: help }

.entry .input {
  min-height: 0;
  height: 1.9rem;
  padding-inline: 0.5rem 0.3rem;
  gap: 0.35rem;
  background: var(--card);
}

.entry input {
  min-width: 0;
  min-height: 0;
  height: 100%;
  padding: 0;
  text-align: end;
  font-variant-numeric: tabular-nums;
}

.unit { flex: 0 0 2.7rem; color: var(--muted-foreground); font-size: 0.72rem; white-space: nowrap }

.help { margin: -0.2rem 0 0.1rem; color: var(--muted-foreground); font-size: 0.75rem }
.note { margin: 0; font-size: 0.8rem }

@media (pointer: coarse) {
  .entry .input { height: 2.5rem }
}
