/* A disabled button would swallow the click that's to write a waiting digit. */
.typing :global(button:disabled) { pointer-events: none }
