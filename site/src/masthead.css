.masthead { position: relative; display: flex; align-items: center; gap: 4px; padding: 8px 24px 0 }

/* The title never wraps. If a long number leaves it too little room, it shrinks and keeps its height. */
h1 { container-type: inline-size; flex: 1; font-size: 1.15rem; font-style: italic; font-weight: 400; line-height: 1.05; white-space: nowrap }
.neon { color: #ffe9f3; font-size: min(1.9rem, 9cqi); line-height: 1.995rem; font-weight: 700; text-shadow: 0 0 6px #ff4f9a, 0 0 22px #ff2f87 }
.faulty { display: inline-block; animation: falter 7s step-end infinite }
.rest { color: var(--amber); font-size: min(1.15rem, 5.4cqi) }

.nights { padding-block: 0 }
.moon { display: flex }
.tonight { display: grid; text-align: start; line-height: 15px; white-space: nowrap }
.tonight small { font-size: 12px; line-height: 13px }

.night { flex: 1; display: grid; min-width: 130px; padding: 5px 4px; line-height: 1.25 }
small { color: var(--haze) }
.won { display: grid; grid-template-columns: repeat(3, 18px); gap: 2px }

@keyframes falter { 60%, 66% { opacity: .25 } 63%, 95% { opacity: 1 } }

@media (max-width: 640px) {
  .masthead { padding-inline: 14px 6px }
  .neon { font-size: min(1.5rem, 20cqi); line-height: 1.575rem }
  .rest { display: block; font-size: min(.8rem, 10.5cqi); line-height: .84rem }

  /* These make room for a number of ten digits, which runs on under the chevron. */
  .moon { display: none }
  .nights { gap: 2px; padding-inline: 8px 4px }
  .nights > :global(svg) { translate: 0 -6px }
  .tonight small { margin-right: -16px }
  .icon { max-width: 36px }
}

/* A finger's taller buttons mustn't cost the drawing any height. */
@media (pointer: coarse) and (min-width: 1280px) and (max-height: 760px) { .masthead { padding-top: 2px } }
