.paper {
  position: relative;
  width: min(100cqw, 100cqh * var(--shape));
  aspect-ratio: var(--shape);
  overflow: hidden;
  isolation: isolate;
  border-radius: 3px;
  background: white;
  box-shadow: 0 0 0 2px var(--outline), 4px 4px 0 2px var(--outline);
  cursor: crosshair;
  touch-action: none;
  user-select: none;
}

.paper :global(canvas), svg { position: absolute; inset: 0; width: 100%; height: 100% }
.paper :global(#lines) { mix-blend-mode: multiply }
svg { pointer-events: none }

.scribble { fill: none; stroke-width: 12; stroke-linecap: round; stroke-linejoin: round; filter: drop-shadow(0 0 1.5px #241c1aaa) }
