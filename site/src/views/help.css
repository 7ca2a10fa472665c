.help { width: min(36rem, 100vw - 1.5rem); max-width: none }
ol { display: grid; gap: 0.4rem }
