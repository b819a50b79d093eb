#tally { display: flex; gap: 12px; padding: 6px 8px 6px 16px }

.headings, .entry { display: grid; grid-template-rows: 28px 24px 28px; align-items: center }
.headings {
  padding-block: 3px;
  font: 700 0.85rem var(--font-stencil);
  letter-spacing: 0.07em;
  text-transform: uppercase;
}

.columns-of-turns { flex: 1; display: grid; grid-template-columns: repeat(auto-fit, minmax(34px, 1fr)); gap: 4px }

.entry {
  grid-template-columns: minmax(0, 1fr);
  justify-items: center;
  gap: 0;
  padding: 2px 0;
  border: 1px solid var(--rule);
  border-radius: 7px;
  cursor: pointer;
}
.entry:hover { border-color: var(--foreground) }
.pencil .entry:not(.labelled) { border-style: dashed }
.chalking .entry:not(.labelled) { border-style: dotted; border-color: var(--muted-foreground) }
.entry.next { border-color: var(--yellow); box-shadow: 0 0 0 2px var(--yellow) }
.entry.jam { border-color: var(--bad); box-shadow: 0 0 0 2px var(--bad) }
.noted { background: light-dark(#f7edc8, #45412c) }

.turn { min-width: 30px; color: var(--ink); font: italic 700 1.25rem/24px var(--font-hand); text-align: center }
.labelled .turn { border-radius: 4px; background: light-dark(#13202b, #05090d); color: white; font: 700 1.15rem/24px var(--font-stencil) }

.strokes { width: 44px; max-width: 100%; height: 22px }
.strokes path { stroke: var(--foreground); stroke-width: 2.6; stroke-linecap: round }
.strokes text { fill: var(--muted-foreground); font: italic 15px var(--font-hand); text-anchor: middle }

.holder {
  width: 32px;
  height: 21px;
  border-radius: 3px;
  background: color-mix(in srgb, var(--paint), black 12%);
  color: white;
  font: 700 0.95rem/21px var(--font-stencil);
  text-align: center;
}
.holder.chalk { border: 2px dashed var(--paint); border-radius: 11px; background: var(--slate) padding-box; font: italic 700 1rem/15px var(--font-hand) }
.holder.picked { outline: 2px solid var(--picked); outline-offset: 1px }
.vacant { border: 1px dashed var(--muted-foreground); background: none; opacity: 0.6 }

@media (width < 520px) {
  #tally { padding: 6px }
  .headings { display: none }
  .columns-of-turns { grid-template-columns: repeat(auto-fit, minmax(30px, 1fr)); gap: 6px 3px }
  .turn, .holder { width: 26px; min-width: 0 }
}
