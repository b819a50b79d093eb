#certificate {
  grid-area: certificate;
  position: relative;
  left: max(38%, 10rem);
  display: grid;
  justify-items: center;
  gap: 10px;
  width: min(19rem, 100% - 16px);
  margin-block: 3px;
  padding: 20px 16px 14px;
  box-shadow: 0 10px 30px #0004;
  text-align: center;
  translate: -50%;
}

p { margin: 0; font-size: 0.88rem; line-height: 1.35 }

.stamp {
  padding: 2px 14px;
  border: 5px double;
  border-radius: 6px;
  color: var(--ink);
  font: 700 1.7rem/1.25 var(--font-stencil);
  letter-spacing: 0.08em;
  text-transform: uppercase;
  rotate: -4deg;
  animation: stamp 0.35s ease-in;
}
.clean { color: var(--good) }

.line { fill: none; stroke: light-dark(#2b333b, #aab6c1); stroke-width: 2 }
.flag { fill: var(--paint); animation: unfurl 0.4s ease-out backwards }

@keyframes stamp { from { scale: 2.4; opacity: 0 } }
@keyframes unfurl { from { scale: 1 0 } }

@media (prefers-reduced-motion: reduce) {
  .stamp, .flag { animation: none }
}

@media (width < 600px) {
  #certificate { left: 50% }
}
