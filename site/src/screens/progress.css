.progress { display: flex; flex: 1; align-items: center; justify-content: center; gap: 5px }
span {
  margin-right: 0.5rem;
  color: var(--muted-foreground);
  font-size: 0.85rem;
  white-space: nowrap;
}

i { width: 1.4rem; height: 0.55rem; border-radius: 1rem; background: #343a42 }
.current { background: var(--signal) }
.passed { background: var(--pass) }

/* A miss is hollow, so that it doesn't differ from a pass by color alone. */
.failed { border: 2px solid var(--fail); background: none }

@media (max-width: 760px) { /* Narrow */
  .progress { gap: 2px; min-width: 0 }
  i { width: 0.55rem }
}
