.skyline { position: absolute; inset: 0; width: 100%; height: 100% }
.block { fill: #211842 }
.windows { stroke: #ffd58a; stroke-width: 8; opacity: .22 }
.string { fill: none; stroke: #51467a }
.bulb { filter: drop-shadow(0 0 4px #ffe3a8) }

.fireworks { position: absolute; z-index: 2; top: -36px; left: 0; width: 100%; height: 180px; pointer-events: none }
.firework { opacity: 0; stroke-width: 2.5; stroke-linecap: round; animation: burst 2.2s ease-out 4 }

@keyframes burst { from { scale: 0; opacity: 1 } 45% { opacity: 1 } 80%, to { scale: 1.2; opacity: 0 } }
