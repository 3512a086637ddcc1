.panel {
  display: flex;
  flex-direction: column;
  min-height: 0;
  border-left: 1px solid var(--border);
}
.content {
  display: flex;
  flex: 1;
  flex-direction: column;
  gap: 0.8rem;
  min-height: 0;
  padding: 1.25rem 1.25rem 0.5rem;
  overflow-y: auto;
}

hgroup { display: block }
.content :global(p) { margin: 0 }
h2 { margin: 0; font-size: 1.45rem }
.place { color: var(--muted-foreground); font-size: 0.8rem }
.returned { margin-left: 0.35rem; color: var(--signal); font-weight: 600 }

.buttons { display: flex; flex: none; gap: 0.5rem; margin: 0.5rem 1.25rem 1.25rem }
.buttons button { height: 3.1rem; padding-inline: 0.6rem; font-size: 1.05rem; font-weight: 700 }
#side { flex: 0 0 35%; padding-inline: 0 }
.offer { color: var(--signal) }
#go { flex: 1; min-width: 0 }
#go[aria-disabled="true"] { background: #24282e; color: #aeb6c0; opacity: 1 }

/* This leaves a laptop room for the map under the longest explanation. */
@media (max-height: 740px) { /* Laptop */
  .content { gap: 0.5rem }
}

@media (max-width: 760px), (max-height: 500px) { /* Phone */
  .panel { border-left: 0 }
  .content { gap: 0.4rem; padding: 0.5rem 0.75rem 0.15rem }
  hgroup {
    display: flex;
    flex-flow: row-reverse wrap;
    align-items: baseline;
    justify-content: space-between;
    column-gap: 0.5rem;
  }
  h2 { margin-right: auto; font-size: 1.1rem }
  .second .returned { display: none }
  .buttons { margin: 0.5rem 0.75rem }
  .buttons button { height: 2.75rem }
  #side, #side + #go { padding-inline: 0; font-size: 0.95rem }
  .lost-save { padding: 0.15rem 0.6rem; font-size: 0.8rem; line-height: 1.3 }

  /* She has been here before, so a notice or a twist takes the task's room and not a control's. */
  .lost-save ~ :global(.task), hgroup:has(.returned) ~ :global(.task) { display: none }
}

@media (max-height: 370px) { /* Low */
  .place, h2 { line-height: 1.15 }

  /* She has just driven this situation, so its heading gives way to the second steer. */
  hgroup.second { position: absolute; clip-path: inset(50%) }
}

@media (max-height: 350px) { /* Lowest */
  .buttons button { height: 2.125rem; min-height: 0 }

  /* There's no room for the task here, even in a new situation. */
  .content > :global(.task) { display: none }
}
