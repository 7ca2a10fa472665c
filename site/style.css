@import "stet/look";

@palette { color: #d9532b; gray: warm }

:root {
  --ink: #241c1a;
  --gap: #f0148c;
  --desk: light-dark(#f6e9d2, #211b18);
  --panel: light-dark(#fffaf0, #2d2521);
  --outline: light-dark(#241c1a, #0e0b0a);
  --radius: 10px;
  --font-heading: ui-rounded, "Chalkboard SE", "Comic Neue", "Trebuchet MS", system-ui, sans-serif;
}

.app {
  display: grid;
  grid-template: auto minmax(0, 1fr) / minmax(0, 1fr) 19.5rem;
  gap: 0.75rem 1.25rem;
  place-items: stretch;
  height: 100dvh;
  border: 0;
  border-radius: 0;
  color: var(--foreground);
  text-align: start;
  padding: 0.75rem 1.25rem 1.25rem;
  background: radial-gradient(#9a623826 1.2px, transparent 1.6px) 0 0 / 14px 14px var(--desk);
}

.app > aside {
  display: flex;
  flex-direction: column;
  gap: 1.1rem;
  padding: 1rem;
  overflow-y: auto;
  border: 2px solid var(--outline);
  border-radius: 14px;
  background: var(--panel);
  box-shadow: 4px 4px 0 var(--outline);
}

aside section { display: grid; gap: 0.5rem }
aside h2 { display: flex; justify-content: space-between; align-items: baseline; margin: 0; font-size: 1rem; font-weight: 700 }
aside p { margin: 0; font-size: 0.85rem; color: var(--muted-foreground) }
aside h2 small { font-weight: 400; color: var(--muted-foreground) }

.progress { margin-top: auto }
.progress progress { width: 100% }

/* The paper is as large as fits on the desk. */
.desk { display: grid; place-items: center; container-type: size }
.dropping .desk { outline: 3px dashed var(--primary); outline-offset: 4px }

@media (max-width: 760px) and (orientation: portrait) {
  .app { grid-template: auto / minmax(0, 1fr); align-content: start; height: auto; min-height: 100dvh; padding: 0.75rem }
  .desk { container-type: inline-size }
}
