.over-cab { display: block; width: 100%; height: 100%; background: #bcd8ee }

.hand {
  position: absolute;
  top: 50%;
  margin: 0;
  padding: 0.2rem 0.6rem;
  border-radius: var(--radius);
  background: rgb(14 17 21 / 0.7);
  font-size: 0.8rem;
}
.hand.left { left: 0.75rem }
.hand.right { right: 0.75rem }

.mirrors {
  display: block;
  width: 100%;
  height: 100%;
  background: radial-gradient(at 50% 35%, #46515f, #1c2128);
}
.housing, .arm { fill: none; stroke: #0c0e11; stroke-width: 40 }
.mirror text { fill: #12304b; font-size: 30px; font-weight: 600; text-anchor: middle }

@media (max-width: 760px) {
  .mirror text { display: none }

  /* They stay just above the readout and the slider on the lowest stage. */
  .hand { top: min(70%, 100% - 3.75rem); padding-block: 0.1rem; line-height: 1.1 }
}
