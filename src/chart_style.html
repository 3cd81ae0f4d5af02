<style>
text { font: 12px "Helvetica Neue", Arial, sans-serif; fill: #2b2a26 }
polyline { fill: none }
.page { fill: #f4f1ea }
.card, .summary { fill: #fff; stroke: #e0dbcf }
.title { font-size: 24px; font-weight: bold }
.totals { font-size: 14px }
.heading, .summary-title { font-size: 16px; font-weight: bold }
.tick { font-size: 10px; fill: #6f6a5e }
.middle { text-anchor: middle }
.right { text-anchor: end }
.grid { stroke: #5c5030; stroke-opacity: 0.14 }
.wood { fill: #efdfbd }
.smoothed { stroke: #6b4a1f; stroke-width: 1.6 }
.measured { stroke: #b09468; stroke-width: 0.9 }
.log { stroke: #fff; stroke-width: 1 }
.defect { fill: #d8402c; fill-opacity: 0.2 }
.waste { fill: #dcd9d1 }
.worthless { fill: #8a8780 }
.reject { fill: none; stroke: #e02d1b; stroke-width: 2.5 }
.loss { fill: #b92414 }
.on-log { fill: #fff }
.strong { font-weight: bold }
.quiet { fill: #6f6a5e }
.small { font-size: 10.5px }
.bad { fill: #b92414 }
.good { fill: #22733a }
</style>
