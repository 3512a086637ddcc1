.panel { display: flex; flex-direction: column; min-height: 0; border-left: 1px solid var(--border) }
.content { display: flex; flex: 1; flex-direction: column; gap: 0.8rem; min-height: 0; padding: 1.25rem 1.25rem 0.5rem; overflow-y: auto }

hgroup { display: block }
.content :global(p) { margin: 0 }
h2 { margin: 0; font-size: 1.45rem }
.place { color: var(--muted-foreground); font-size: 0.8rem }
.returned { margin-left: 0.35rem; color: var(--signal); font-weight: 600 }

#go { flex: none; height: 3.1rem; margin: 0.5rem 1.25rem 1.25rem; font-size: 1.05rem; font-weight: 700 }

@media (max-width: 760px) {
  .panel { border-left: 0 }
  .content { gap: 0.5rem; padding: 0.6rem 0.75rem 0; overflow: visible }
  h2 { font-size: 1.1rem }
  #go { position: sticky; bottom: 0.5rem; height: 2.9rem; margin: 0.6rem 0.75rem }
}
