.over-cab { display: block; width: 100%; height: 100%; background: #bcd8ee }

.mirrors {
  display: block;
  width: 100%;
  height: 100%;
  background: radial-gradient(at 50% 35%, #46515f, #1c2128);
}
.housing, .arm { fill: none; stroke: #0c0e11; stroke-width: 40 }
.mirror text { fill: #12304b; font-size: 30px; font-weight: 600; text-anchor: middle }

@media (max-width: 760px) { /* Narrow */
  .mirror text { display: none }
}
