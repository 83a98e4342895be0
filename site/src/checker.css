.checker { display: flex; align-items: center; gap: 8px; margin-top: 6px; padding: 3px 4px 3px 10px; border-radius: 12px; background: #120b14cc }
.answer { flex: 1; color: #cdb9b9; font-size: 13px; line-height: 16px }
b { color: var(--amber) }
.misfit { color: var(--alarm) }
.proved { color: var(--safe) }
button { flex: none; border: 1px solid var(--safe); background: #12332a; color: #d3fbe7; scroll-margin-bottom: 8rem }
