/* The harbor's row is never shorter than the harbor needs, which includes any certificate. */
main {
  --least-scene: 270px;
  display: grid;
  grid-template:
    "scene plan" minmax(min-content, 1fr)
    "radio tools" auto
    "tally tally" auto
    "strip strip" max-content
    / minmax(0, 1fr) clamp(310px, 31%, 460px);
  gap: 10px;
  max-width: 1500px;
  min-height: min(100dvh - 52px, 1000px);
  margin-inline: auto;
  padding: 10px 16px 2px;
}

main :global(#scene) { grid-area: scene }
main :global(#plan) { grid-area: plan }
main :global(#radio) { grid-area: radio }
main :global(#tools) { grid-area: tools }
main :global(#tally) { grid-area: tally }
main :global(#strip) { grid-area: strip }

@media (width < 900px) {
  main {
    --least-scene: min(72vw, 420px);
    grid-template:
      "scene" min-content "radio" "tally" "tools" "strip" "plan" 290px / minmax(0, 1fr);
    min-height: 0;
    padding: 8px;
  }
}

/* In a short window, the harbor gives way to the strip. */
@media (width >= 1100px) and (height < 740px) {
  main { --least-scene: 180px; row-gap: 6px; padding-top: 6px }
}

/* On a small phone, the barge's harbor takes what the radio, the tally and the tools leave of the
   window. An empty box that spans their rows gives them that height between them. */
@media (width < 520px) and (height < 780px) {
  .ship-barge { --least-scene: 160px; grid-template-rows: minmax(min-content, 1fr) repeat(3, min-content) auto 290px; row-gap: 6px }
  .ship-barge::before { content: ""; grid-area: scene / scene / tools / tools; height: calc(100dvh - 102px) }
}
