/* Each stack has its own footing, so that an empty one can still be seen. */
.footing { stroke: var(--footing, transparent); stroke-width: 5; stroke-linecap: round }

.box { cursor: pointer; outline: none; user-select: none; touch-action: manipulation }
.steel { fill: var(--paint) }
.ribs { stroke: #0003; stroke-width: 3; stroke-linecap: round }
.door { fill: #0004 }
.box:hover .steel { fill: color-mix(in oklab, var(--paint), white 14%) }

text { text-anchor: middle; dominant-baseline: central }
.letter { fill: white; font: 700 28px var(--font-stencil) }

/* A label is a painted plate, an answer is ink on a tag, chalk is on a round slate, and notes are
   pencil on a scrap of paper. */
.label rect { fill: #13202b }
.label text { fill: white; font: 700 36px var(--font-stencil) }
.answer rect { fill: white }
.answer text { fill: #1c3fae; font: italic 700 36px var(--font-hand); font-variant-numeric: lining-nums }
.chalk ellipse { fill: var(--slate); stroke: white; stroke-width: 4; stroke-dasharray: 9 6.2 }
.chalk text { fill: white; font: italic 700 34px var(--font-hand); font-variant-numeric: lining-nums }
.notes rect { fill: #f7edc8 }
.notes text { fill: #3f3d39; font-family: var(--font-stencil); font-weight: 600 }

/* The picked box is ringed in two colors, so that it stands out against any paint or sky. */
.ring { fill: none }
.box[aria-pressed="true"] .ring, .box:focus-visible .ring { stroke: #101c27; stroke-width: 9 }
.box[aria-pressed="true"] .ring + .ring { stroke: #ffe14d; stroke-width: 5 }
.box:focus-visible .ring + .ring { stroke: white; stroke-width: 5; stroke-dasharray: 12 6 }
