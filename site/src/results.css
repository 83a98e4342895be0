.results { padding: 12px 24px 10px; background: linear-gradient(var(--night), #15113a); outline: 0 }
.top { display: flex; flex-wrap: wrap; align-items: center; gap: 8px }
.top button { font-size: .875rem }
h2 { flex: 0 1 auto; color: var(--amber); font-family: var(--font-heading); font-size: 1.35rem }
ul { display: grid; grid-template-columns: repeat(auto-fit, minmax(220px, 1fr)); gap: 10px 20px; margin: 12px 0 0; padding: 0 }

.proof { flex: 1 1 200px; display: flex; align-items: center; gap: 8px; padding-left: 8px; line-height: 16px }
.proof b { color: var(--moonlight) }

.seal {
  display: grid;
  place-content: center;
  flex: none;
  width: 30px;
  height: 30px;
  border: 2px dotted #6b3f00;
  border-radius: 50%;
  background: radial-gradient(#ffe29a, #e59a12) border-box;
  box-shadow: 0 0 0 2px #e59a12;
  color: #2b1700;
  font-size: 14px;
  font-weight: 700;
}

.prize { display: flex; gap: 12px; margin: 0 }
h3 { font-size: 1rem }
p { color: var(--haze); font-size: .85rem; line-height: 1.3 }
.show { display: inline; width: auto; color: var(--moonlight); text-decoration: underline; text-underline-offset: 2px }

.hook { flex: 0 0 38px; transform-origin: top; animation: swing 2.4s ease-in-out infinite alternate }
.prize:nth-child(2) .hook { animation-delay: -1s }
.lantern { display: block; width: 100% }
.paper { fill: #39325c }
.ribs { fill: none; stroke: #0004 }
.trim { fill: #595180 }
.lit { filter: drop-shadow(0 0 8px #ff6a3dbb) }
.lit .paper { fill: #ff5a3c }
.lit .ribs { stroke: #ffd9a0aa }
.lit .trim { fill: var(--amber) }

@keyframes swing { from { rotate: -4deg } to { rotate: 4deg } }
