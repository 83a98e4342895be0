.help { width: min(40rem, 100vw - 24px); max-width: none }
h2 { outline: 0 }
h3 { margin-top: 16px; color: var(--amber); font-size: 1rem }
p, ul { margin: 6px 0 0 }
li { margin-block: 3px }
details { margin-top: 12px }
