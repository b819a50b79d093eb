.help { width: min(41rem, 100vw - 16px); max-width: none; background: var(--paper); font-size: 0.92rem }
h2 { outline: none; font-size: 1.3rem }
p, ul { margin: 10px 0; color: var(--foreground) }
ul { padding-left: 1.2em }
li + li { margin-top: 0.25em }

.example { display: grid; grid-template-columns: repeat(3, 1fr); gap: 4% }
.trials { display: grid; grid-template-columns: repeat(4, 1fr); gap: 10px 4%; margin-bottom: 10px }
figure { margin: 0 }
svg { width: 100%; max-width: 150px; border-bottom: 2px solid var(--muted-foreground) }
figcaption { color: var(--muted-foreground); font-size: 0.8rem; line-height: 1.3 }

@media (width < 520px) {
  .trials { grid-template-columns: repeat(2, 1fr) }
}
