// A wiring as it lies under the street, showing what it would do with the switches as they are.
import icons { Icon }
import ./fuses { Reading, power_up }
import ./layout { Wire, arrange, box_height }
import ./lineup { Lineup }
import ./play
import ./wiring { Outlet, Wiring }

// `fuse` draws the lower line of each box, and `children` lie over the whole diagram.
pub view Diagram(
  wiring: Wiring,
  fuse: view(Outlet) = view(outlet) { <b class="rating">"{wiring.rating(outlet)} A fuse"</b> },
  children: view(),
) {
  live plan = arrange(wiring)
  live outcome = power_up(play.stalls, wiring.fuses(), play.switches)

  <div
    class="diagram"
    style.min-height="{@plan.height}px"
    style.max-height="{@plan.height * 2.4}px"
  >
    <svg
      class="wires"
      viewBox="0 0 100 {@plan.height}"
      preserveAspectRatio="none"
      aria-hidden="true"
    >
      for wire in @plan.wires {
        <Cable
          wire={wire}
          serves={play.switches.among(wiring.stalls_behind(wire.plug))}
          dark={@outcome.dark}
        />
      }
    </svg>
    for spot in @plan.spots {
      turn = wiring.farthest_first().find(spot.outlet) else continue
      <OutletBox
        outlet={spot.outlet}
        reading={@outcome.readings[turn]}
        style.left="{spot.top.x}%"
        style.top="{@plan.percent(spot.top.y)}%"
        style.height="{box_height}px"
      >
        fuse(spot.outlet)
      </OutletBox>
    }
    children()
  </div>
}

// `serves` has the stalls beyond this wire that are switched on.
view Cable(wire: Wire, serves: Lineup, dark: Lineup) {
  live is_live = not serves.without(dark).is_empty()

  <g
    class="cable outlet-{wire.outlet.name}"
    class.live={@is_live}
    class.dead={not @is_live and not serves.is_empty()}
  >
    <path class="shadow" d={wire.path_to(wire.to)}/>
    <path class="sheath" d={wire.path_to(wire.to)}/>
    <path class="current" d={wire.path_to(wire.to)}/>
  </g>
}

view OutletBox(outlet: Outlet, reading: Reading, children: view(), ...div) {
  <div
    class="box outlet-{outlet.name}"
    class.blown={reading.is_blown}
    role="group"
    aria-label={outlet.label}
    ...
  >
    <div class="plate">
      <span class="title">{outlet.label}</span>
      if reading.load > 0 {
        <span class="load">
          <Icon name={if reading.is_blown { icons.flame } else { icons.zap }}/>
          "{reading.load} A"
          <span class="sr-only">
            if reading.is_blown { " would blow it" } else { " would hold" }
          </span>
        </span>
      }
    </div>
    children()
  </div>
}
