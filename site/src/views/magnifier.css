section { grid-template-columns: 1fr auto; align-items: center }
section > :global(div) { position: static }
