.phases {
  display: flex;
  flex-wrap: wrap;
  gap: 0.3rem;
  margin: 0;
  padding: 0;
  list-style: none;
}

li {
  display: flex;
  flex: 1;
  flex-direction: column;
  column-gap: 0.4rem;
  justify-content: space-between;
  margin: 0;
  padding: 0.25rem 0.45rem;
  border: 1px solid transparent;
  border-radius: 6px;
  background: color-mix(in oklab, var(--phase) 17%, var(--card));
  font-size: 0.75rem;
  white-space: nowrap;
}

li[aria-current] { border-color: var(--phase); background: var(--phase-fill) }
li.dropped { border: 1px dashed var(--border); background: none; color: var(--muted-foreground) }
.dropped .name { text-decoration: line-through }
.length { font-variant-numeric: tabular-nums }

/* A wide screen has room for each phase's name and time on one line. */
@media (min-width: 88rem) {
  li { flex: auto; flex-direction: row }
}
