<style>
svg { font: 12px "Helvetica Neue", Helvetica, Arial, sans-serif; color: #27323a }
text { fill: currentColor }
.paper { fill: #fdfcf8 }
.heading { font-size: 22px; font-weight: bold }
.strong { font-weight: bold }
.quiet { font-size: 11px; fill: #66727a }
.middle { text-anchor: middle }
.end { text-anchor: end }
.grid { stroke: #ebe8de }
.axis { stroke: #98a2a8 }
.measured { fill: #b4bfc6 }
.escaped { fill: url(#hatching); stroke: #8a7a55; stroke-width: .6 }
.hatch { stroke: #8a7a55 }
.count { font-size: 8px; text-anchor: end; fill: #66727a }
.market { stroke: #27323a; stroke-width: 1.25 }
</style>
