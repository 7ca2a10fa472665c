header { grid-column: 1 / -1; display: flex; flex-wrap: wrap; align-items: center; gap: 0.5rem 0.75rem }
img { width: 3.25rem; rotate: -6deg }
hgroup { flex: 1 1 14rem; display: grid; gap: 0 }
h1 { margin: 0; font-size: 1.5rem; font-weight: 800; line-height: 1.2; letter-spacing: -0.02em }
p { margin: 0; font-size: 0.9rem }

.actions { display: flex; align-items: center; gap: 0.4rem; margin-inline-start: auto }

@media (max-width: 760px), (max-height: 500px) {
  img { width: 2.5rem }
  h1 { font-size: 1.2rem }
  p { font-size: 0.8rem }
}
