.sun { fill: light-dark(#fff3c4, #dfe6ef) }
.clouds { fill: light-dark(#fffd, #ffffff12); animation: drift 50s ease-in-out infinite alternate }
.hills { fill: light-dark(#a9c6cb, #16293c) }
.far-crane { fill: none; stroke: light-dark(#86a8b3, #27425a); stroke-width: 5; stroke-linejoin: round }
.sea { fill: light-dark(#2f87a6, #0c2b40) }
.waves { stroke: #fff3; stroke-width: 3; stroke-linecap: round; stroke-dasharray: 34 86; animation: ripple 14s linear infinite }

.hull { fill: light-dark(#16324a, #33526e) }
.keel { fill: light-dark(#9c3124, #7d2b21) }
.hold { fill: light-dark(#bccbd1, #101f2d) }
.rail { fill: none; stroke: light-dark(#16324a, #7e96ab); stroke-width: 2.5 }
.draft-marks { stroke: #fffc; stroke-width: 2.5 }
.ship-name { fill: #fff; font: 700 22px var(--font-stencil); letter-spacing: 5px; text-anchor: middle; text-transform: uppercase }

.fender, .chassis { fill: light-dark(#222b33, #070c11) }
.quay { fill: light-dark(#a49f94, #3b434c) }
.quay-joints { stroke: #0002; stroke-width: 2 }
.quay-top { fill: #2b333b }
.quay-stripes { stroke: var(--yellow); stroke-width: 10; stroke-dasharray: 18 18 }

.stays, .braces, .legs, .lattice { fill: none; stroke: light-dark(#d4502c, #c04c2c); stroke-linejoin: round }
.stays { stroke-width: 2.5 }
.lattice { stroke-width: 3.5 }
.braces { stroke-width: 7 }
.legs { stroke-width: 14 }
.bogies { stroke: #2b333b; stroke-width: 12; stroke-linecap: round }
.machine-house, .cab { fill: light-dark(#fbf7ec, #c9d1d8); stroke: #2b333b; stroke-width: 2 }
.beacon { fill: #ff4d3a }

#hoist { pointer-events: none }
.lamp { stop-color: light-dark(transparent, #ffe9a8) }
.cables { stroke: light-dark(#2b333b, #aab6c1); stroke-width: 2.5 }
.trolley { fill: light-dark(#2b333b, #7e8b97) }
.glass { fill: light-dark(#a5d6e8, #ffdf8a) }
.driver { fill: #2b333b }
.spreader { fill: var(--yellow); stroke: #2b333b; stroke-width: 1.5 }

.truck-cab { fill: light-dark(#1f6f63, #2d8a7b) }
.wheel { fill: #c3c9ce; stroke: #171d23; stroke-width: 7 }

@keyframes drift { to { transform: translateX(90px) } }
@keyframes ripple { to { transform: translateX(120px) } }

@media (prefers-reduced-motion: reduce) {
  .clouds, .waves { animation: none }
}
