#plan { display: grid; grid-template-rows: auto minmax(0, 1fr) auto; gap: 8px; padding: 12px 16px }
header { display: flex; flex-wrap: wrap; align-items: baseline; justify-content: space-between; gap: 0 12px }
p { margin: 0; color: var(--muted-foreground); font-size: 0.82rem }
svg + p { text-align: center; text-wrap: balance }
svg { width: 100%; height: 100%; contain: size }
.hold { fill: none; stroke: var(--muted-foreground); stroke-width: 4; stroke-linejoin: round; stroke-linecap: round }
