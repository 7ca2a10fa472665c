.paper {
  width: min(100cqw, 100cqh * var(--shape));
  aspect-ratio: var(--shape);
  position: relative;
  overflow: hidden;
  border-radius: 3px;
  box-shadow: 0 0 0 2px var(--outline), 4px 4px 0 2px var(--outline);
  cursor: crosshair;
  touch-action: none;
  user-select: none;
}

.sheet { background: white; isolation: isolate }
.sheet, .sheet > :global(*) { position: absolute; inset: 0; width: 100%; height: 100% }
.sheet :global(#lines) { mix-blend-mode: multiply }
