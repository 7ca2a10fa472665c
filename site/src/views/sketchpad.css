.sketchpad { width: min(100vw - 1.5rem, max((100dvh - 14rem) * 4 / 3, 22rem)); max-width: none }

svg {
  display: block;
  width: 100%;
  border-radius: 3px;
  background: white;
  box-shadow: 0 0 0 2px var(--outline);
  cursor: crosshair;
  touch-action: none;
}

path { fill: none; stroke: var(--ink); stroke-width: 4.5; stroke-linecap: round; stroke-linejoin: round }
