/* There's room for the longest answer, so that the button doesn't move under the pointer. */
.checker {
  display: grid;
  grid-template-columns: 1fr auto;
  align-content: center;
  align-items: center;
  column-gap: 8px;
  min-height: 52px;
  margin-top: 4px;
  padding: 2px 4px 2px 10px;
  border-radius: 12px;
  background: #120b14cc;
  font-size: 13px;
  line-height: 16px;
}

.fits { align-self: end; font-weight: 700 }
.answer { grid-row: 2; color: #cdb9b9 }
b { color: var(--amber) }
.misfit { color: var(--alarm) }
.proved { color: var(--safe) }

button {
  grid-area: 1 / 2 / 3;
  width: 84px;
  height: 44px;
  padding: 0 4px;
  border: 1px solid var(--safe);
  background: #12332a;
  color: #d3fbe7;
  line-height: 1.15;
  white-space: normal;
}

/* The notebook, which has the same count, is beside the drawing. */
@media (min-width: 981px) {
  .fits { display: none }
  .answer { grid-row: 1 / 3 }
}

/* No box or wire is ever beside the generator, so that corner costs the drawing no height. */
@media (min-width: 1280px) {
  .checker { align-self: end; z-index: 1; width: min(50% - 140px, 420px); height: 52px; margin: -54px 0 2px; padding-left: 8px; font-size: 12px }
}

/* The button is scrolled clear of the sticky toolbar. */
@media (min-width: 641px) { button { scroll-margin-bottom: 8rem } }
@media (max-width: 640px) { .checker { min-height: 68px } }
