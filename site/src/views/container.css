.box { cursor: pointer; outline: none; user-select: none; touch-action: manipulation }
.steel { fill: var(--paint) }
.ribs { stroke: #0003; stroke-width: 3; stroke-linecap: round }
.door { fill: #0004 }
.box:hover .steel { fill: color-mix(in oklab, var(--paint), white 14%) }

text { text-anchor: middle; dominant-baseline: central }
.letter { fill: white; font: 700 28px var(--font-stencil) }

/* A label is a painted plate, an answer is ink on a tag, and notes are pencil on a scrap of paper. */
.label rect { fill: #13202b }
.label text { fill: white; font: 700 36px var(--font-stencil) }
.answer rect { fill: white }
.answer text { fill: #1c3fae; font: italic 700 36px var(--font-hand); font-variant-numeric: lining-nums }
.notes rect { fill: #f7edc8 }
.notes text { fill: #3f3d39; font-family: var(--font-stencil); font-weight: 600 }

.ring { fill: none; stroke-width: 7 }
.box[aria-pressed="true"] .ring { stroke: var(--picked) }
.box[aria-pressed="true"] .door { fill: var(--yellow) }
.box[aria-pressed="true"] .letter { fill: #101c27 }
.box:focus-visible .ring { stroke: var(--picked); stroke-dasharray: 12 6 }
