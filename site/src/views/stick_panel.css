.stick-row { display: grid; grid-template-columns: 6rem minmax(0, 1fr); align-items: center; gap: 0.75rem }
svg { width: 100%; border-radius: 10px; background: #dcefb4 }
input[type="range"] { width: 100% }
label { font-size: 0.85rem }
