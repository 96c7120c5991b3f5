.glove { cursor: grab; stroke-linecap: round; stroke-linejoin: round }
.sleeve { fill: url(#sleeve) }
.leather { fill: url(#leather); stroke: #5d3c12; stroke-width: 2.5 }
.cuff { fill: #8a5a24; stroke: #452a0b; stroke-width: 2.5 }
.shadow { fill: #0005 }
.seam { fill: none; stroke: #6d4715; stroke-width: 2.5 }
.stitches { fill: none; stroke: #fbe6b4; stroke-width: 1.5; stroke-dasharray: 4 6; opacity: 0.8 }
