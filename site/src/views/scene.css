#scene {
  --footing: var(--yellow);
  position: relative;
  overflow: hidden;
  border-radius: 10px;
  background: linear-gradient(light-dark(#9fd0e6, #081422), light-dark(#fbeed2, #24405e) 85%);
}

svg { position: absolute; inset: 0; width: 100%; height: 100%; overflow: visible }

.transport {
  position: absolute;
  right: 8px;
  bottom: 8px;
  display: flex;
  align-items: center;
  border-radius: 8px;
  background: var(--paper);
}

#ashore { min-width: 6.2em; font: 700 0.85rem var(--font-stencil); text-align: center }

/* In a narrow scene the quay is too small for the controls, but there's sky to spare. */
@media (width < 1100px) {
  .transport { inset: 6px auto auto 6px }
}
