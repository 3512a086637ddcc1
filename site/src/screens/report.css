.report { width: min(54rem, 100vw - 1rem); max-width: none }
header { display: flex; align-items: center; justify-content: space-between; gap: 1rem }
h2, h3, p { margin: 0 }

.findings { display: grid; grid-template-columns: minmax(0, 1fr); gap: 1.25rem }

.summary {
  display: flex;
  align-items: center;
  gap: 1.5rem;
  padding: 1rem 1.25rem;
  border-radius: var(--radius);
  background: rgb(255 255 255 / 0.05);
}
.summary p { color: var(--muted-foreground) }
.score { flex: none; text-align: center }
.score b { display: block; color: var(--foreground); font-size: 2.75rem; line-height: 1 }
.habit { color: var(--signal); font-size: 1.25rem }
p + .habit, .habit + p + p { margin-top: 0.6rem }

.charts {
  display: grid;
  grid-template-columns: repeat(auto-fit, minmax(min(18rem, 100%), 1fr));
  gap: 1rem 2.5rem;
}
.charts section { display: grid; grid-template-columns: auto 1fr auto; gap: 0.3rem 0.75rem }
.charts h3 { grid-column: 1 / -1; font-size: 1rem }
.bar { display: grid; grid-column: 1 / -1; grid-template-columns: subgrid; align-items: center }
.trough {
  height: 0.6rem;
  overflow: hidden;
  border-radius: 1rem;
  background: rgb(255 255 255 / 0.08);
}
.fill { display: block; height: 100%; background: var(--fail) }
.passes .fill { background: var(--pass) }
.figure { color: var(--muted-foreground); text-align: right; font-variant-numeric: tabular-nums }

/* With the second steers' columns, the log only fits if its cells can wrap. */
.findings :global(table) { min-width: 0; table-layout: auto }
.findings :global(:is(th, td)) { white-space: normal; text-wrap: balance }

.erase { width: fit-content }

@media (max-width: 760px) { /* Narrow */
  .summary { flex-direction: column; align-items: start; gap: 0.5rem }
  .score b { display: inline }
}
