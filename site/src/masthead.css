.masthead { position: relative; display: flex; align-items: center; gap: 4px; padding: 8px 24px 0 }
h1 { flex: 1; font-size: 1.15rem; font-style: italic; font-weight: 400; line-height: 1.05 }
.neon { color: #ffe9f3; font-size: 1.9rem; font-weight: 700; text-shadow: 0 0 6px #ff4f9a, 0 0 22px #ff2f87 }
.faulty { display: inline-block; animation: falter 7s step-end infinite }
.rest { color: var(--amber) }

.nights { padding-block: 0 }
.moon { display: flex }
.tonight { display: grid; text-align: start; line-height: 15px; white-space: nowrap }
.tonight small { font-size: 12px; line-height: 13px }

.night { flex: 1; display: grid; min-width: 130px; padding: 5px 4px; line-height: 1.25 }
small { color: var(--haze) }
.won { display: grid; grid-template-columns: repeat(3, 18px); gap: 2px }

@keyframes falter { 60%, 66% { opacity: .25 } 63%, 95% { opacity: 1 } }

@media (max-width: 640px) {
  .masthead { padding-inline: 14px 6px }
  .neon { font-size: 1.5rem }
  .rest { display: block; font-size: .8rem }

  /* These make room for a number of ten digits. */
  .moon { display: none }
  .nights { gap: 2px; padding-inline: 8px 4px }
}
