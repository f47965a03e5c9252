<style>
text { font-family: Helvetica, Arial, sans-serif; fill: #1f2a37 }
path { fill: none; stroke-linejoin: round }
.bold { font-weight: bold }
.middle { text-anchor: middle }
.end { text-anchor: end }
.quiet { fill: #606b79 }
.paper { fill: #fdfcf9 }
.weekend { fill: #f3f1ea }
.overdrawn { fill: #c8372d; fill-opacity: 0.09 }
.grid { stroke: #e2dfd6 }
.zero { stroke: #606b79 }
.cushion { stroke: #a8690a; stroke-dasharray: 2 4; stroke-width: 1.5 }
.band { fill: #6ea4d6; fill-opacity: 0.38 }
.expected { stroke: #3c7dbb; stroke-width: 1.5 }
.worst { stroke: #16324f; stroke-width: 2.5 }
.good { fill: #1d7345 }
.bad { fill: #c03128 }
.payday { stroke: #1d7345; stroke-opacity: 0.55 }
.leader { stroke: #98a1ad }
.badge { fill: #16324f }
.card, .panel { fill: #ffffff; stroke: #cfd3d9 }
.lowest { stroke: #c03128; stroke-width: 1.5 }
.swatch { stroke: #6ea4d6; stroke-opacity: 0.38; stroke-width: 12 }
.suggested { fill: #8a34b0 }
.moved { stroke: #8a34b0; stroke-width: 2.5; stroke-dasharray: 6 4 }
.spell { fill: #e6e3db; stroke: #fdfcf9; stroke-width: 2 }
.safe { fill: #c5e6cf }
</style>
