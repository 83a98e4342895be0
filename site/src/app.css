.market { display: grid; grid-template-columns: minmax(0, 1fr) clamp(340px, 27vw, 420px); min-height: 100dvh }

/* The street and the ground share a gutter, so that each plug is right under its stall. */
.stage { --gutter: max(16px, (100% - 1200px) / 2); display: flex; flex-direction: column; padding: 0 }

@media (max-width: 980px) {
  .market { grid-template-columns: minmax(0, 1fr) }
  .stage { --gutter: 4px }
}
