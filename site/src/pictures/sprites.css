.shadow { fill: #10141a; opacity: 0.32 }
.tire { fill: #101215 }
.chassis { fill: #24282e }
.steel { fill: #aab2bb }
.glass { fill: #18232f }
.cab { fill: #f2b011 }
.cab-roof { fill: #ffcd3c }
.beacon { fill: #ee6c1a }

.deck { fill: #2a2f36 }
.treads, .rails, .lamps, .ribs, .ridge, .leaves { fill: none }
.treads { stroke: #8d96a1; stroke-width: 0.55; stroke-dasharray: 0.16 0.06 }
.rails { stroke: #f2b011; stroke-width: 0.16 }
.tail { fill: #fff6dc }
.tail-stripes { fill: #e0342b }

.car { stroke: rgb(0 0 0 / 0.35); stroke-width: 0.05 }
.lamps { stroke: #fff8d8; stroke-width: 0.12; stroke-linecap: round }

.is-cone { fill: #ff7326 }
.cone-band { fill: #ff7326; stroke: white; stroke-width: 0.09 }
.is-parked_trailer { fill: #d5dae0 }
.is-wall { fill: #b9ac98 }
.is-building { fill: #7f93a6 }
.is-hedge { fill: #2c5434 }
.ribs { stroke: rgb(20 30 45 / 0.16); stroke-dasharray: 0.08 0.62 }
.ridge { stroke: #a9b9c8; stroke-width: 0.22 }
.leaves {
  stroke: #3d6f43;
  stroke-width: 0.95;
  stroke-linecap: round;
  stroke-dasharray: 0 0.8 0 0.65 0 0.9;
}
