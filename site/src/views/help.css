.help { width: min(41rem, 100vw - 16px); max-width: none; background: var(--paper); font-size: 0.92rem }
h2 { outline: none; font-size: 1.3rem }
p, ul { margin: 10px 0; color: var(--foreground) }
ul { padding-left: 1.2em }
li + li { margin-top: 0.25em }

.example { display: grid; grid-template-columns: repeat(3, 1fr); gap: 4% }
figure { margin: 0 }
svg { width: 100%; max-width: 150px; border-bottom: 2px solid var(--muted-foreground) }
figcaption { color: var(--muted-foreground); font-size: 0.8rem; line-height: 1.3 }
