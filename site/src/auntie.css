.auntie { display: flex; align-items: center; gap: 10px; padding: 10px 12px; border-radius: 14px; background: #1c1740 }
svg { flex: none; width: 46px; border-radius: 50%; background: #5d3a9b }
.speech { flex: 1; color: var(--haze); font-size: .85rem; line-height: 1.3 }
q { color: var(--moonlight) }
