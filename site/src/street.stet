// The row of stalls, each of which is its own switch.
import icons { Icon }
import ./booth { Booth, Light }
import ./lineup { Place }
import ./play
import ./stalls { Stall }

fn light_at(place: Place) -> Light {
  if not play.switches.has(place) { return :off }
  seen = play.seen else return :ready
  if seen.dark.has(place) { :blown } else { :lit }
}

table caption(light: Light) -> Str {
  :off   => "off"
  :ready => "on"
  :lit   => "lit"
  :blown => "dark"
}

pub view Street() {
  <section class="street" class.fresh={play.is_fresh} aria-label="The stalls">
    <Skyline/>
    for place, stall in play.stalls key stall.trade {
      <StallSwitch stall={stall} light={light_at(place)} on.flip={play.flip(place)}/>
    }
  </section>
}

view StallSwitch(stall: Stall, light: Light, on.flip) {
  <button
    class="plain stall trade-{stall.trade.name} is-{light.name}"
    role="switch"
    aria-checked={light != :off}
    aria-label={stall.trade.label}
    aria-describedby="facts-{stall.trade.name}"
    on.click={on.flip()}
  >
    <span class="picture"><Booth stall={stall} light={light}/></span>
    <span class="name">{stall.trade.label}</span>
    <span class="facts" id="facts-{stall.trade.name}">
      <b class="draw">"{stall.draw} A"</b>
      <span class="crowd">
        <Icon name={icons.users}/>"{stall.crowd}"<span class="sr-only">" visitors"</span>
      </span>
    </span>
    <span class="rocker">{caption(light)}</span>
  </button>
}

// The remainders only make the roofs and windows look irregular.
view Skyline() {
  <svg
    class="skyline"
    viewBox="0 0 1200 260"
    preserveAspectRatio="xMidYMin slice"
    aria-hidden="true"
  >
    for block in 0..20 {
      (x, top) = (block * 60, 60 + block * 47 % 90)
      <rect class="block" x={x} y={top} width={52 + block * 7 % 16} height="260"/>
      <path
        class="windows"
        d="M{x + 10 + block % 3 * 12} {top + 16}h6m{block % 2 * 12 - 18} 18h6m6 {18 + block % 4 * 9}h6"
      />
    }
    for swag in 0..4 {
      <path class="string" d="M{swag * 300} 4q150 56 300 0"/>
      for bulb in 1..10 {
        <circle
          class="bulb"
          cx={swag * 300 + bulb * 30}
          cy={8.0 + 1.12 * F64(bulb * (10 - bulb))}
          r="3.5"
          fill="hsl({(swag * 9 + bulb) * 67 % 360} 100% 76%)"
        />
      }
    }
  </svg>
}
