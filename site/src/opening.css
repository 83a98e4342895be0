.opening { display: flex; align-items: center; gap: 10px; flex: none; min-height: 68px; padding: 4px 12px; border-radius: 14px; background: #1c1740 }
.lineup { flex: 1; color: var(--haze); font-size: .85rem; line-height: 1.25 }
b { display: block; color: var(--moonlight); font-size: 1.25rem }
.blackout { color: var(--alarm) }
button { height: 44px; border: 0; background: #cf2f62; color: white; font-weight: 700 }
button:enabled:hover { background: #b52251 }
