.market { display: grid; grid-template-columns: minmax(0, 1fr) clamp(372px, 27vw, 420px); min-height: 100dvh }

/* The street and the ground share a gutter, so that each plug is right under its stall. */
.stage { --gutter: max(16px, (100% - 1200px) / 2); display: flex; flex-direction: column; padding: 0 }

.ground {
  flex: 1;
  display: flex;
  flex-direction: column;
  padding: 0 var(--gutter);
  background:
    radial-gradient(ellipse 7px 4px at 30px 40px, #ffffff0d 95%, transparent) 0 0 / 173px 97px,
    radial-gradient(ellipse 4px 3px at 80px 20px, #00000040 95%, transparent) 0 0 / 113px 71px,
    radial-gradient(circle 1.5px, #ffffff12 95%, transparent) 0 0 / 47px 59px,
    radial-gradient(ellipse 90% 34% at 30% 0, #ffffff06 99%, transparent),
    radial-gradient(ellipse 90% 38% at 75% 100%, #00000020 99%, transparent),
    linear-gradient(#2e1e22, #1c1219);
}

.desk { position: sticky; top: 0; display: flex; flex-direction: column; gap: 10px; height: 100dvh; padding: 12px; overflow-y: auto }

@media (max-width: 980px) {
  .market { grid-template-columns: minmax(0, 1fr) }
  .stage { --gutter: 4px }
  .desk { position: static; height: auto }
}

/* Beside the stage, a notice lies over the foot of the notebook, clear of the desk's buttons. */
@media (min-width: 981px) { .notices { --toasts-inset: auto 18px 184px auto } }
