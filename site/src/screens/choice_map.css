section { display: flex; flex: 1; flex-direction: column; gap: 0.4rem }
h3 { margin: 0; font-size: 0.9rem }
h3 small { color: var(--muted-foreground); font-size: inherit; font-weight: 400 }

.map {
  display: grid;
  flex: 1;
  grid-template: auto repeat(8, minmax(1.5rem, 1fr)) / auto;
  grid-auto-columns: minmax(0, 1fr);
  gap: 2px;
  max-height: 19rem;
}
.label {
  place-self: center;
  padding: 0 0.2rem;
  color: var(--muted-foreground);
  font-size: 0.75rem;
  white-space: nowrap;
}

.cell {
  display: grid;
  place-items: center;
  min-height: 0;
  padding: 0;
  border-radius: 4px;
  background: #24282e;
  color: #939ca8;
  font-size: 0.75rem;
  font-weight: 700;
}
.cell:hover { filter: brightness(1.3) }
.cell.passes { background: #1d6541; color: #b9ffd8 }
.cell.hers { background: var(--fail); color: #240900 }
.cell.hers.passes { background: var(--pass); color: #032313 }

/* A pass that's still bent is hollow, so that even her own doesn't differ by color alone. */
.cell.passes.bent { border: 1px dashed #3f9c6a; background: none; color: #8fd6ae }
.cell.hers.bent { border: 2px dashed var(--pass); color: var(--pass) }

.cell[aria-pressed="true"] { box-shadow: 0 0 0 2px white; z-index: 1 }

.legend {
  display: flex;
  flex-wrap: wrap;
  justify-content: center;
  gap: 0 0.9rem;
  margin: 0;
  padding: 0;
  list-style: none;
}
.legend li {
  display: flex;
  align-items: center;
  gap: 0.2rem;
  margin: 0;
  color: var(--muted-foreground);
  font-size: 0.75rem;
}
.legend .passes { color: var(--pass) }
.legend .bent { color: #8fd6ae }

.showing { min-height: 1lh; font-size: 0.8rem; text-align: center }
