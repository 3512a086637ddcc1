/* The ground runs on into the headroom and footroom, which stage.css keeps for its labels. */
.plan {
  display: block;
  width: 100%;
  height: calc(100% - var(--headroom) - var(--footroom));
  margin-top: var(--headroom);
  overflow: visible;
}
.grass { fill: #55784a }
.asphalt { fill: #555c66 }
.joints { fill: none; stroke: #4b525b; stroke-width: 0.07 }

.target { fill: rgb(61 220 132 / 0.3); stroke: var(--pass); stroke-width: 0.12 }
.target-word {
  fill: #c9ffe0;
  font-size: 14px;
  font-weight: 700;
  text-anchor: middle;
  text-rendering: geometricPrecision;
}
