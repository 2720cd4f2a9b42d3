<style>
  svg.patterns { position: absolute; width: 0; height: 0 }
  rect.concrete { fill: url(#hatching) }
</style>
<svg class='patterns' viewBox='0 0 1 1'>
  <pattern id='hatching' width='8' height='8' patternUnits='userSpaceOnUse'>
    <path d='M0 0L8 8M8 0L0 8' stroke='#000' stroke-width='.7'/>
  </pattern>
</svg>
