.picture { display: block; width: 100%; overflow: visible }
.painted, .hood { fill: var(--paint) }
.glass { fill: #35606e }
.chrome { fill: none; stroke: #e3e8eb; stroke-linecap: round }
.blocks { fill: #c9764f; stroke: #6d3720; stroke-width: 0.8 }
.hood { transform-origin: 108px 28px; transition: rotate 0.5s }
.hood.raised { rotate: -35deg }
