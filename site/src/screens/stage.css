.stage {
  --tabs-inset: 0.75rem;
  --tabs-height: calc(var(--control-height) + 0.375rem);

  position: relative;
  min-width: 0;
  min-height: 0;
  overflow: clip;
  background: #14171c;
  container-type: inline-size;
}

.dashboard {
  position: absolute;
  inset: auto 0.75rem 0.75rem;
  display: flex;
  justify-content: space-between;
  gap: 0.5rem;
}
.dashboard > * {
  padding: 0.45rem 0.8rem;
  border-radius: var(--radius);
  background: var(--background);
}

.playback {
  display: flex;
  flex: 0 1 15rem;
  align-items: center;
  gap: 0.4rem;
  min-width: 0;
  padding-left: 0.4rem;
}
.playback input { flex: 1; min-width: 0 }

.instruments { display: flex; gap: 1rem; margin: 0; white-space: nowrap }
.instruments div { min-width: 4rem }
.instruments dt { color: #aeb6c0; font-size: 0.72rem }
.instruments dd {
  margin: 0;
  font-size: 1.1rem;
  font-weight: 600;
  font-variant-numeric: tabular-nums;
}

.key {
  position: absolute;
  inset: 0.75rem 0.75rem auto auto;
  margin: 0;
  padding: 0.45rem 0.8rem;
  border-radius: var(--radius);
  background: var(--background);
  font-size: 0.8rem;
  list-style: none;
}
.key li { --tone: var(--fail); display: flex; align-items: center; gap: 0.5rem; margin: 0 }
.key li.passes { --tone: var(--pass) }
.key li::before { content: ""; width: 1.2rem; border-top: 3px solid var(--tone) }
.key .dashes::before { height: 0.65rem; border: 2px dashed var(--tone) }
.key .thin::before { border-top: 1px solid #b9aeb0 }

.hand {
  position: absolute;
  top: 50%;
  margin: 0;
  padding: 0.2rem 0.6rem;
  border-radius: var(--radius);
  background: rgb(14 17 21 / 0.7);
  font-size: 0.8rem;
}
.hand.left { left: 0.75rem }
.hand.right { right: 0.75rem }

.frame { position: absolute; inset: 0; margin: 0; padding: 0 }

.viewpoint, .viewpoints {
  position: absolute;
  inset: var(--tabs-inset) auto auto var(--tabs-inset);
  z-index: 1;
  margin: 0;
  padding: 0 0.8rem;
  border: 0;
  border-radius: var(--radius);
  background: var(--background);
}
.viewpoint { font-weight: 600; line-height: 2.25rem }
.viewpoints :global([role="tab"]) { height: var(--tabs-height); min-height: 0; padding-block: 0 }

@media (max-width: 1000px) { /* Tablet */
  .key { top: 3.5rem; padding: 0.25rem 0.5rem; font-size: 0.7rem }
}

@media (max-width: 760px), (max-height: 500px) { /* Phone */
  .stage { --tabs-inset: 0.4rem; --tabs-height: 1.75rem }
  .viewpoint, .viewpoints { font-size: 0.8rem }
  .viewpoint { line-height: 1.75rem }
  .key { display: none }
  .dashboard { inset: auto 0.4rem 0.4rem; align-items: end; pointer-events: none }
  .dashboard > * { padding: 0.2rem 0.5rem }
  .instruments { flex-direction: column; gap: 0 }
  .instruments dd { font-size: 0.9rem }
  .playback { flex-basis: 7.5rem; padding-left: 0; pointer-events: auto }
}

/* The readout lies flat under "Your right", which would cover the target if it moved up instead. */
@media (max-width: 760px) { /* Narrow */
  .stage:has(.hand) .instruments { flex-direction: row; gap: 0.5rem; line-height: 1.1 }
  .stage:has(.hand) .instruments div { min-width: 0 }

  /* 3.75rem holds a label, and the flat readout or the slider under it, on the lowest stage. */
  .hand { top: min(70%, 100% - 3.75rem); padding-block: 0.1rem; line-height: 1.1 }
}

/* The view from above is fitted between these two, to keep the rig clear of the tabs and the target
   clear of the dashboard. The tabs' room is kept while they're away too, so the picture doesn't
   jump as a roll ends. Of the footroom's cases, the last that fits the screen wins. */
.frame {
  --headroom: calc(var(--tabs-inset) + var(--tabs-height) + 1px);
  --footroom: 2.25rem;
}

/* On the smallest stages, a lower slider gives the picture back most of the tabs' room. */
@media (max-width: 760px) and (max-height: 670px) { /* Short phone */
  .playback > * { height: 1.75rem; min-height: 0 }
  .frame { --footroom: 1.5rem }
}

@container (min-width: 23rem) {
  @media (max-width: 760px), (max-height: 500px) { /* Phone */
    /* A stage this wide has the readout and the slider on either side of the target. */
    .frame { --footroom: 0rem }

    /* But on a tall touch screen, the target is wide enough to reach the taller slider. */
    @media (pointer: coarse) and (min-height: 671px) { /* Tall phone */
      .frame { --footroom: 0.75rem }
    }
  }
}
