<style>
  @page { size: letter; margin: 12mm }
  body { font: 11pt/1.35 sans-serif; max-width: 190mm; margin: auto; color: #000; background: #fff }
  section + section { break-before: page; margin-top: 2em }
  h1, h2, h3 { margin: .6em 0 .3em; break-after: avoid }
  i { color: #555; font-weight: normal }
  th i, li i { display: block }
  table { border-collapse: collapse; margin: .5em 0 }
  th, td { border: 1px solid #888; padding: 1px 8px; text-align: right; vertical-align: top }
  table.words th, table.words td { text-align: left }
  tr, figure { break-inside: avoid }
  figure { margin: 0 0 1em }
  b.saw { border: 1.5px solid; padding: 0 3px }

  svg.plan, svg.side { display: block; width: 100% }
  svg.plan { max-height: 160mm }
  svg.side { max-height: 100mm }
  svg.key { width: 2.2em; height: 1.1em; vertical-align: middle; margin: 0 .3em 0 .8em }
  text { text-anchor: middle; dominant-baseline: central; paint-order: stroke; stroke: #fff; stroke-width: .2em }
  rect, line { stroke: #000; stroke-width: 1 }
  rect.whole { fill: #fff }
  rect.half { fill: #ccc }
  rect.cut { fill: #777 }
  rect.column { fill: #000 }
  rect.crossing { fill: #eee; stroke-dasharray: 1 2 }
  rect.opening { fill: none; stroke: #999; stroke-dasharray: 4 4 }
  rect.doorway { fill: none; stroke-width: 3 }
</style>
