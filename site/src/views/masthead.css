header {
  display: flex;
  flex-wrap: wrap;
  align-items: center;
  gap: 0 20px;
  min-height: 52px;
  padding-inline: max(16px, 50% - 734px);
  background: var(--navy);
  color: white;
}

h1 {
  flex: 1;
  display: flex;
  align-items: center;
  gap: 8px;
  margin: 0;
  font: 700 1.35rem/1 var(--font-stencil);
  letter-spacing: 0.05em;
  text-transform: uppercase;
  white-space: nowrap;
}
h1 img { width: 36px; margin-left: -4px }

nav { display: flex; align-items: center }
nav a, .no-job { display: grid; place-items: center; color: inherit; text-decoration: none }
nav a:hover { background: #ffffff1a }
nav a:focus-visible { outline: 2px solid white; outline-offset: -2px }
.no-job { opacity: 0.3 }

.ships a { height: 52px; padding: 7px 16px 4px; border-bottom: 3px solid transparent; line-height: 1.1 }
.ships a[aria-current] { border-color: var(--yellow); background: #ffffff14 }
.ships b { font: 700 1rem/1.1 var(--font-stencil); letter-spacing: 0.04em }
.ships small { color: #b9cad8; font-size: 0.7rem }

.jobs a, .no-job { width: 34px; height: 36px; border-radius: 6px }
#job { min-width: 4.2em; font: 700 1rem var(--font-stencil); text-align: center }
.tick { margin-left: 0.3em; color: #6fd69b }

.help-button { display: flex; align-items: center; gap: 6px; width: auto; padding: 6px 12px; border-radius: 6px; background: var(--yellow); color: #101c27; font-weight: 600 }
.help-button:focus-visible { outline: 2px solid white }

@media (width < 1100px) {
  .help-button { padding: 8px }
  .help-button span { display: none }
}

@media (width < 900px) {
  header { gap: 0; padding-inline: 8px }
  h1 { gap: 2px; font-size: clamp(0.75rem, 3.3vw, 1.2rem); letter-spacing: 0.02em }
  h1 img { width: 28px }
  .ships { order: 1; width: 100% }
  .ships a { flex: 1; height: 44px; padding-inline: 4px }
  .jobs { height: 44px }
  .jobs a, .no-job { width: 26px }
  #job { min-width: 0 }
}
