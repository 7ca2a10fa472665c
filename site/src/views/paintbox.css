.swatches { display: grid; grid-template-columns: repeat(auto-fill, minmax(2.3rem, 1fr)); gap: 0.45rem }

.mixed { grid-template-columns: repeat(9, minmax(0, 1.75rem)) }

.swatch {
  width: 100%;
  height: auto;
  min-height: 0;
  aspect-ratio: 1;
  padding: 0;
  border: 2px solid var(--outline);
  border-radius: 50% 46% 52% 44%;
  cursor: pointer;
  transition: scale 0.12s;
}

.swatch:hover { scale: 1.1 }
.swatch[aria-pressed="true"], .swatch.chosen { box-shadow: 0 0 0 2px var(--panel), 0 0 0 4.5px var(--foreground) }

input.swatch { appearance: none; background: conic-gradient(#e5484d, #ffd23f, #3f9e5a, #3cc4c0, #4a7fe0, #b08be8, #e5484d) }
input.swatch::-webkit-color-swatch { opacity: 0 }
input.swatch::-moz-color-swatch { opacity: 0 }

.tools { display: grid; grid-template-columns: repeat(4, auto); width: 100% }
.tools button { justify-content: center; gap: 0.25rem; padding-inline: 0.125rem }
.advice { min-height: 2lh }
