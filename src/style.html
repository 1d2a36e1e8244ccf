<style>
text { font: 13px Helvetica, Arial, sans-serif; fill: #1f2933 }
polyline { fill: none; stroke-linejoin: round }
.paper { fill: #fff }
.title { font-size: 24px; font-weight: bold }
.heading { font-size: 19px; font-weight: bold }
.strong { font-weight: bold }
.quiet { font-size: 12px; fill: #5b6773 }
.middle { text-anchor: middle }
.end { text-anchor: end }
.grid { stroke: #e6e9ed }
.rule { stroke: #c3cad2 }
.equality { stroke: #8b96a1; stroke-dasharray: 2 4 }
.range { fill: #a9cdee }
.range-key { stroke: #a9cdee; stroke-width: 10 }
.gini-range { stroke: #a9cdee; stroke-width: 14 }
.gini-estimate { stroke: #123f6d; stroke-width: 2 }
.most-equal { stroke: #2a9d8f; stroke-width: 0.8 }
.least-equal { stroke: #7b4fb3; stroke-width: 0.8 }
.estimate { stroke: #123f6d; stroke-width: 1.3 }
.boundary { fill: #123f6d; stroke: #fff }
.tax { stroke: #d2601a; stroke-width: 1.5; stroke-dasharray: 6 4 }
.tax-boundary { fill: #fff; stroke: #d2601a; stroke-width: 1.5 }
</style>
