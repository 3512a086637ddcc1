.stage { position: relative; min-width: 0; min-height: 0; overflow: hidden; background: #14171c }

.instruments {
  position: absolute;
  inset: auto auto 0.75rem 0.75rem;
  display: flex;
  gap: 1rem;
  margin: 0;
  padding: 0.45rem 0.8rem;
  border-radius: var(--radius);
  background: rgb(14 17 21 / 0.82);
}
.instruments div { min-width: 4rem }
.instruments dt { color: #aeb6c0; font-size: 0.72rem }
.instruments dd { margin: 0; font-size: 1.1rem; font-weight: 600; font-variant-numeric: tabular-nums }
