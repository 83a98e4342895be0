// The row of stalls, each of which is its own switch.
import icons { Icon }
import ./booth { Booth, Light }
import ./lineup { Place }
import ./play
import ./skyline { Fireworks, Skyline }
import ./stalls { Stall }

fn light_at(place: Place) -> Light {
  if not play.switches.has(place) { return :off }
  seen = play.seen else return :ready
  if seen.dark.has(place) { :blown } else { :lit }
}

table caption(light: Light) -> Str {
  :off   => "off"
  :ready => "on"
  :lit   => "lit"
  :blown => "dark"
}

pub view Street() {
  live has_chain = play.game.drawing.cords.any((_, cord) => cord.source != :generator)

  <section
    class="street"
    class.fresh={play.is_fresh}
    class.over-chain={@has_chain}
    aria-label="The stalls"
  >
    <Skyline/>
    if play.game.verdict?.lanterns() == 3 { <Fireworks/> }
    for place, stall in play.stalls key stall.trade {
      <StallSwitch stall={stall} light={light_at(place)} on.flip={play.flip(place)}/>
    }
  </section>
}

view StallSwitch(stall: Stall, light: Light, on.flip) {
  <button
    class="plain stall trade-{stall.trade.name} is-{light.name}"
    role="switch"
    aria-checked={light != :off}
    aria-label={stall.trade.label}
    aria-describedby="facts-{stall.trade.name}"
    on.click={on.flip()}
  >
    <span class="picture"><Booth stall={stall} light={light}/></span>
    <span class="name">{stall.trade.label}</span>
    <span class="facts" id="facts-{stall.trade.name}">
      <b class="draw">"{stall.draw} A"</b>
      <span class="crowd">
        <Icon name={icons.users}/>"{stall.crowd}"<span class="sr-only">" visitors"</span>
      </span>
    </span>
    <span class="rocker">{caption(light)}</span>
  </button>
}
