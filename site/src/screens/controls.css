.task { color: var(--muted-foreground) }
.aim b { color: var(--signal) }

fieldset { display: block; min-width: 0; margin: 0; padding: 0; border: 0 }
legend { margin-bottom: 0.5rem; padding: 0; font-weight: 600 }

/* The switch shares the legend's line, so that it pushes no control out of sight. */
.steps:has(.gentle) { position: relative }
.gentle {
  position: absolute;
  inset: auto 0 100% auto;
  display: flex;
  align-items: center;
  gap: 0.5rem;
  padding: 0.5rem 0;
  font-size: 0.85rem;
  font-weight: 400;
}

.steps { display: grid; grid-auto-flow: column; grid-auto-columns: minmax(0, 1fr); gap: 4px }
.steps button { gap: 0; height: 2.75rem; padding: 0; font-size: 1.15rem; white-space: pre }
.steps small { color: inherit; font-size: 0.7rem; opacity: 0.75; translate: 0 0.15em }
.call { width: 100%; margin-top: 4px }
button[aria-pressed="true"] {
  border-color: var(--signal);
  background: var(--signal);
  color: #1b1600;
}

.ends { display: flex; justify-content: space-between; margin-top: 0.4rem }
.ends span {
  display: flex;
  align-items: center;
  gap: 0.35rem;
  color: var(--muted-foreground);
  font-size: 0.8rem;
}

.wheel { flex: 1 1 0; width: 100%; min-height: 4.5rem; max-height: 16rem; margin: auto 0 }
.dial, .swept, .rim { fill: none }
.dial { stroke: var(--border); stroke-width: 3 }
.swept { stroke: var(--signal); stroke-width: 3; stroke-dasharray: 1 2 }
.rim { stroke: #69727e; stroke-width: 10 }
.spokes { fill: #414852 }
.hub { fill: #23272d }
.top-mark { stroke: var(--signal); stroke-width: 10 }

@media (prefers-reduced-motion: no-preference) {
  .spinning, .swept { transition: rotate 0.3s, stroke-dashoffset 0.3s }
}

@media (max-width: 760px), (max-height: 500px) { /* Phone */
  .wheel { display: none }
  .task, .aim { font-size: 0.85rem }
  legend { margin-bottom: 0.25rem; font-size: 0.85rem }
  .gentle { padding: 0.25rem 0 }
}

/* These leave room for all of the controls. panel.css says when the task goes altogether. */
@media (max-width: 760px) and (max-height: 630px), (max-height: 500px) { /* Tight phone */
  .aim, legend { font-size: 0.8rem; line-height: 1.2 }
  .task { line-height: 1.3 }
  .gentle { padding: 0.15rem 0 }
  .steps button, .call { height: clamp(1.75rem, 10dvh - 0.25rem, 2.25rem); min-height: 0 }
  .ends { margin-top: 0.1rem }
}
