<style>
svg { font: 12px "Helvetica Neue", Helvetica, Arial, sans-serif; color: #27323a }
text { fill: currentColor }
.paper { fill: #fdfcf8 }
.heading { font-size: 22px; font-weight: bold }
.strong { font-weight: bold }
.quiet { font-size: 11px; fill: #66727a }
.middle { text-anchor: middle }
.end { text-anchor: end }
.grid { stroke: #ebe8de }
.axis { stroke: #98a2a8 }
.measured { fill: #b4bfc6 }
.escaped { fill: url(#hatching); stroke: #8a7a55; stroke-width: .4 }
.hatch { stroke: #8a7a55 }
.count { font-size: 8px; text-anchor: end; fill: #66727a }
.market { stroke: #27323a; stroke-width: 1.25 }
.count, .halo { paint-order: stroke; stroke: #fdfcf8; stroke-width: 2.5; stroke-linejoin: round }
.halo { stroke-width: 4 }
.band { fill: currentColor; opacity: .09 }
.bell { fill: none; stroke: currentColor; stroke-width: 1.4; stroke-linejoin: round }
.growth { fill: none; stroke: currentColor; stroke-width: 2; stroke-linejoin: round }
.mean { fill: currentColor; stroke: currentColor; stroke-width: 1.5 }
.unsure { fill: #fdfcf8 }
.forecast { stroke: currentColor; stroke-width: 2; stroke-dasharray: 6 5 }
.reached { fill: currentColor; stroke: #fdfcf8 }
.due { fill: #fdfcf8; stroke: currentColor; stroke-width: 2 }
.badge { fill: currentColor }
.badge-name { fill: #fff; font-size: 11px; font-weight: bold; text-anchor: middle }
.color0 { color: #c2491d }
.color1 { color: #0b6fb0 }
.color2 { color: #12855f }
.color3 { color: #9446a6 }
.color4 { color: #a87400 }
.color5 { color: #c73570 }
.color6 { color: #4a4fc4 }
.color7 { color: #5f7a12 }
</style>
