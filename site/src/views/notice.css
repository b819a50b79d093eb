/* A sticky box stays in sight for as long as it can without leaving its rows of the grid. */
#notice {
  grid-area: scene / scene / radio / scene;
  place-self: start center;
  position: sticky;
  top: 0;
  z-index: 1;
  padding: 46px 8px 0;
  pointer-events: none;
}
#notice.below { grid-row: strip / -1; padding-top: 8px }

p {
  margin: 0;
  padding: 8px 14px;
  border-radius: 8px;
  background: var(--foreground);
  box-shadow: 0 2px 10px #0005;
  color: var(--paper);
  font-size: 0.9rem;
  line-height: 1.35;
  text-align: center;
}
