/* The certificate has a row of its own, so the harbor grows if there's no room for it. */
#scene {
  --footing: var(--yellow);
  position: relative;
  display: grid;
  grid-template: "controls" auto "." 1fr "certificate" auto "." 3fr / minmax(0, 1fr);
  min-height: var(--least-scene);
  overflow: hidden;
  border-radius: 10px;
  background: linear-gradient(light-dark(#9fd0e6, #081422), light-dark(#fbeed2, #24405e) 85%);
}

svg { position: absolute; inset: 0; width: 100%; height: 100%; overflow: visible }

.transport {
  position: absolute;
  right: 8px;
  bottom: 8px;
  display: flex;
  align-items: center;
  border-radius: 8px;
  background: var(--paper);
}

#ashore { min-width: 6.2em; font: 700 0.85rem var(--font-stencil); text-align: center }

/* In a narrow scene the quay is too small for the controls, but there's sky to spare. */
@media (width < 1100px) {
  .transport { position: relative; inset: auto; grid-area: controls; justify-self: start; margin: 6px 0 0 6px }

  /* This makes room ahead of time, so that the page doesn't move as the certificate comes and goes. */
  #scene.finished { min-height: max(var(--least-scene), 16rem) }
}
