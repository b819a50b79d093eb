#strip {
  display: flex;
  gap: 8px;
  margin: 0;
  padding: 2px 2px 8px;
  overflow-x: auto;
  list-style: none;
  scroll-behavior: smooth;
  scrollbar-width: thin;
}

.frame { flex: none; display: grid; justify-items: center; gap: 2px; margin: 0; padding: 5px 10px }
.frame header { display: flex; align-items: center; justify-content: space-between; width: 100%; font: 700 0.9rem/22px var(--font-stencil) }
header button { display: flex; align-items: center; gap: 5px; width: auto; padding: 0; font: inherit; opacity: 1 }
header button:enabled:hover { color: var(--primary-text) }
.frame p { min-height: 1.5em; margin: 0; color: var(--muted-foreground); font-size: 0.78rem }
.bay { height: 118px; overflow: visible; --footing: var(--muted-foreground) }

.dry { border-style: dashed; border-color: var(--foreground); background: color-mix(in srgb, var(--paper), var(--slate) 14%) }
.chalk-mark { position: relative; margin-left: 4px; padding: 0 6px; border-radius: 9px; background: var(--slate); color: white; font: italic 700 0.72rem/17px var(--font-hand) }

.next { border-color: var(--yellow); box-shadow: 0 0 0 2px var(--yellow) }
.next p { color: var(--foreground); font-weight: 600 }
.jam { border-color: var(--bad); box-shadow: 0 0 0 2px var(--bad) }
.jam p { color: var(--bad) }

.unknown {
  flex: 1 0 74px;
  grid-template-rows: auto 1fr auto;
  align-items: center;
  padding-inline: 4px;
  border: 1px dashed color-mix(in srgb, var(--muted-foreground) 50%, transparent);
  border-radius: 10px;
  color: var(--muted-foreground);
  text-align: center;
}
.unknown header { justify-content: center }

.ghost-box, .leaving { pointer-events: none }
.ghost-box rect { fill: var(--paint); fill-opacity: 0.12; stroke: var(--paint); stroke-width: 3; stroke-dasharray: 9 7 }
.ghost-box text { fill: var(--muted-foreground); font: 700 28px var(--font-stencil); text-anchor: middle; dominant-baseline: central }
.leaving circle { fill: var(--yellow); stroke: #101c27; stroke-width: 2 }
.leaving path { fill: none; stroke: #101c27; stroke-width: 4; stroke-linecap: round; stroke-linejoin: round }

@media (prefers-reduced-motion: reduce) {
  #strip { scroll-behavior: auto }
}
