.meter circle { fill: #3c424b }
.meter text {
  fill: #d5dae0;
  font-size: 11px;
  font-weight: 700;
  text-anchor: middle;
  text-rendering: geometricPrecision;
}
.meter.held circle { fill: #1b1e23 }
.meter.held text { fill: var(--signal) }
.meter.mark circle { fill: var(--signal); stroke: var(--signal); stroke-width: 5 }
.meter.mark text { fill: #1b1600 }

.track { color: #ffd9cf; opacity: 0.4 }
.track.passes { color: var(--pass); opacity: 0.9 }
.track polyline { fill: none; stroke: currentColor; stroke-width: 0.05; stroke-linecap: round }
.track circle { fill: currentColor }

.bold .track { opacity: 1; filter: drop-shadow(0 0 0.08px #000) }
.bold .track:not(.passes) { color: var(--fail) }
.bold polyline { stroke-width: 0.14 }
.bold circle { stroke: currentColor; stroke-width: 0.2 }

.ghost {
  fill: var(--fail);
  fill-opacity: 0.12;
  stroke: var(--fail);
  stroke-width: 0.09;
  stroke-dasharray: 0.35 0.22;
}
.ghost.passes { fill: var(--pass); stroke: var(--pass) }

.harm { fill: rgb(255 60 40 / 0.28); stroke: #ff4632; stroke-width: 0.16 }
