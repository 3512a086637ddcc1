.stage {
  position: relative;
  min-width: 0;
  min-height: 0;
  overflow: clip;
  background: #14171c;
  container-type: inline-size;
}

.dashboard {
  position: absolute;
  inset: auto 0.75rem 0.75rem;
  display: flex;
  justify-content: space-between;
  gap: 0.5rem;
}
.dashboard > * {
  padding: 0.45rem 0.8rem;
  border-radius: var(--radius);
  background: var(--background);
}

.playback {
  display: flex;
  flex: 0 1 15rem;
  align-items: center;
  gap: 0.4rem;
  min-width: 0;
  padding-left: 0.4rem;
}
.playback input { flex: 1; min-width: 0 }

.instruments { display: flex; gap: 1rem; margin: 0; white-space: nowrap }
.instruments div { min-width: 4rem }
.instruments dt { color: #aeb6c0; font-size: 0.72rem }
.instruments dd {
  margin: 0;
  font-size: 1.1rem;
  font-weight: 600;
  font-variant-numeric: tabular-nums;
}

.key {
  position: absolute;
  inset: 0.75rem 0.75rem auto auto;
  margin: 0;
  padding: 0.45rem 0.8rem;
  border-radius: var(--radius);
  background: var(--background);
  font-size: 0.8rem;
  list-style: none;
}
.key li { --tone: var(--fail); display: flex; align-items: center; gap: 0.5rem; margin: 0 }
.key li.passes { --tone: var(--pass) }
.key li::before { content: ""; width: 1.2rem; border-top: 3px solid var(--tone) }
.key .dashes::before { height: 0.65rem; border: 2px dashed var(--tone) }
.key .thin::before { border-top: 1px solid #b9aeb0 }

.frame { --footroom: 2.25rem; position: absolute; inset: 0; margin: 0; padding: 0 }

.viewpoint, .viewpoints {
  position: absolute;
  inset: 0.75rem auto auto 0.75rem;
  z-index: 1;
  margin: 0;
  padding: 0 0.8rem;
  border: 0;
  border-radius: var(--radius);
  background: var(--background);
}
.viewpoint { font-weight: 600; line-height: 2.25rem }

@media (max-width: 1000px) {
  .key { top: 3.5rem; padding: 0.25rem 0.5rem; font-size: 0.7rem }

  /* She has to see the truck to choose a second steer, so the tabs mustn't cover it. */
  .second { --headroom: 1.4rem }
}

@media (max-width: 760px), (max-height: 500px) {
  .viewpoint, .viewpoints { inset: 0.4rem auto auto 0.4rem; font-size: 0.8rem }
  .viewpoint { line-height: 1.75rem }
  .key { display: none }
  .second .viewpoints :global([role="tab"]) { height: 1.75rem; min-height: 0; padding-block: 0 }
  .dashboard { inset: auto 0.4rem 0.4rem; align-items: end; pointer-events: none }
  .dashboard > * { padding: 0.2rem 0.5rem }
  .instruments { flex-direction: column; gap: 0 }
  .instruments dd { font-size: 0.9rem }
  .playback { flex-basis: 7.5rem; padding-left: 0; pointer-events: auto }

  /* These are small enough to sit on either side of the target. */
  @container (min-width: 23rem) {
    .frame { --footroom: 0rem }
  }
}
