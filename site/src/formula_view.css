.equations { display: grid; grid-template-columns: minmax(0, 1fr); margin: 0; gap: 0 }

.equations > div {
  display: grid;
  grid-template-columns: 9.5rem minmax(0, 1fr);
  gap: 0.1rem 0.5rem;
  align-items: center;
  min-height: 3rem;
  padding-block: 0.3rem;
  border-top: 1px solid var(--border);
}

dt { color: var(--muted-foreground); font-size: 0.82rem; font-weight: 400 }

dd {
  position: relative;
  display: flex;
  flex-wrap: wrap;
  align-items: center;
  margin: 0;
  font-family: var(--font-math);
  font-size: 1.08rem;
  overflow-x: auto;
  overflow-y: hidden;
}

.step { padding-block: 0.15rem; white-space: pre }
.worked { color: var(--muted-foreground) }
sub { font-size: 0.7em; line-height: 0 }
.gap { margin-inline: 0.08em }

.fraction {
  display: inline-flex;
  flex-direction: column;
  align-items: center;
  margin-inline: 0.12em;
  line-height: 1.3;
  vertical-align: middle;
}

.bar { align-self: stretch; margin-inline: -0.1em; border-top: 1px solid }

.root {
  position: relative;
  display: inline-block;
  margin-top: 0.1em;
  padding-inline-start: 0.65em;
  vertical-align: middle;
}

.root > svg { position: absolute; inset: 0; width: 0.65em; height: 100%; overflow: visible }
.root path { fill: none; stroke: currentColor; vector-effect: non-scaling-stroke }
.root > span:last-child { display: block; padding: 0.05em 0.15em 0; border-top: 1px solid }
.cube::before { content: "3" / ""; position: absolute; top: 25%; left: 0.05em; font-size: 0.62em }

/* Borders make brackets that grow with what's inside them. */
.brackets {
  display: inline-block;
  margin-inline: 0.12em;
  padding-inline: 0.22em;
  border-inline: 1.2px solid;
  border-radius: 0.3em / 50%;
  line-height: 1.15;
  vertical-align: middle;
}

@media (max-width: 40rem) {
  .equations > div { grid-template-columns: minmax(0, 1fr) }
  dd { font-size: 1rem }
}
