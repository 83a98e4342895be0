small { color: var(--amber); font-size: .875rem; font-weight: 400 }
.add { border: 1px solid #56d8ef; background: #14303a; color: #c9f5ff }

.stepper { display: flex; align-items: center; justify-content: center; gap: 3px }
.stepper button, .remove { display: grid; place-content: center; flex: none; min-height: 0; padding: 0; color: inherit }
.stepper button { width: 30px; height: 26px; border-radius: 8px; background: #ffffff1a; touch-action: manipulation }
.stepper button:enabled:hover, .remove:hover { background: var(--cord); color: #1b0f14 }

.stepper input {
  width: 34px;
  min-width: 0;
  height: 26px;
  min-height: 0;
  padding: 0;
  border: 0;
  border-radius: 6px;
  background: #120b14;
  font-size: 16px;
  font-weight: 700;
  text-align: center;
}

.unit { margin-right: 3px; font-size: 13px }

.range { color: #cdb9b9; font-size: 11px; line-height: 12px; text-align: center; white-space: nowrap }
.range b { color: var(--safe) }
.no-fit b { color: var(--alarm) }

.remove {
  position: absolute;
  top: -11px;
  right: -9px;
  width: 24px;
  height: 24px;
  border: 1px solid var(--cord);
  border-radius: 50%;
  background: #1b1119;
  font-size: 12px;
}

@media (min-width: 1280px) {
  .stepper { grid-row: 2; grid-column: span 2 }
  .range + .stepper { grid-column: 1 }
  .range { grid-row: 2; grid-column: 2; font-size: 12px; line-height: 13px }
  .range b { display: block; width: 62px }
}

@media (max-width: 640px) {
  .stepper { gap: 1px }
  .stepper button, .stepper input { width: 26px }
  .unit { display: none }
  .remove { right: -4px; top: -21px }
}
