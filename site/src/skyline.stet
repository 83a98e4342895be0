// The scenery round the stalls.

// The remainders only make the roofs and windows look irregular.
pub view Skyline() {
  <svg
    class="skyline"
    viewBox="0 0 1200 260"
    preserveAspectRatio="xMidYMin slice"
    aria-hidden="true"
  >
    for block in 0..20 {
      (x, top) = (block * 60, 60 + block * 47 % 90)
      <rect class="block" x={x} y={top} width={52 + block * 7 % 16} height="260"/>
      <path
        class="windows"
        d="M{x + 10 + block % 3 * 12} {top + 16}h6m{block % 2 * 12 - 18} 18h6m6 {18 + block % 4 * 9}h6"
      />
    }
    for swag in 0..4 {
      <path class="string" d="M{swag * 300} 4q150 56 300 0"/>
      for bulb in 1..10 {
        <circle
          class="bulb"
          cx={swag * 300 + bulb * 30}
          cy={8.0 + 1.12 * F64(bulb * (10 - bulb))}
          r="3.5"
          fill="hsl({(swag * 9 + bulb) * 67 % 360} 100% 76%)"
        />
      }
    }
  </svg>
}

pub view Fireworks() {
  <svg
    class="fireworks"
    viewBox="0 -40 1200 200"
    preserveAspectRatio="xMidYMid slice"
    aria-hidden="true"
  >
    for rocket in 0..9 {
      <g transform="translate({120 + rocket * 120} {45 + rocket * 29 % 40})">
        <g
          class="firework"
          stroke="hsl({rocket * 77} 100% 72%)"
          style.animation-delay="{rocket * 730 % 2200}ms"
        >
          for ray in 0..14 {
            <path d="M16 0h10m7 0h14m6 0h1" transform="rotate({ray * 360 / 14})"/>
          }
        </g>
      </g>
    }
  </svg>
}
