.picker { width: min(50rem, 100vw - 1.5rem); max-width: none }

.tiles {
  display: grid;
  grid-template-columns: repeat(auto-fill, minmax(min(9.5rem, 45%), 1fr));
  gap: 1rem;
  margin: 1rem 0;
  padding: 0;
  list-style: none;
}

.tiles li { position: relative; margin: 0 }
.tile { display: grid; grid-template-columns: minmax(0, 1fr); gap: 0.4rem; width: 100%; font-weight: 600; text-align: center; overflow-wrap: anywhere }

.tile canvas, .tile img {
  width: 100%;
  height: auto;
  aspect-ratio: 4 / 3;
  object-fit: contain;
  border: 2px solid var(--outline);
  border-radius: 6px;
  background: white;
  transition: rotate 0.12s;
}

.tile:hover :is(canvas, img) { rotate: -1.5deg }
.tile[aria-current="true"] :is(canvas, img) { outline: 3px solid var(--primary); outline-offset: 2px }

.remove { position: absolute; top: 0.35rem; right: 0.35rem; background: var(--panel) }
