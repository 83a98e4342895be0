// The picture of one stall. Its colors all come from booth.css, by its light and its trade.
import icons { Icon }
import ./stalls { Stall, Trade }

// A stall that's `ready` is switched on, in a lineup that hasn't been tried.
pub type Light = off | ready | lit | blown

pub table sign_for(trade: Trade) -> icons.Drawing {
  :noodles => icons.soup
  :tea     => icons.cup_soda
  :grill   => icons.drumstick
  :ices    => icons.ice_cream_cone
  :fish    => icons.fish
  :karaoke => icons.mic_vocal
  :popcorn => icons.popcorn
  :arcade  => icons.gamepad_2
}

pub view Booth(stall: Stall, light: Light) {
  <svg class="booth is-{light.name}" viewBox="0 0 120 172" aria-hidden="true">
    <ellipse class="spill" cx="60" cy="163" rx="60" ry="10"/>
    <path class="frame" d="M46 40v16M74 40v16M13 70v88M107 70v88"/>
    <rect class="board" x="36" y="2" width="48" height="42" rx="10"/>
    <g class="neon"><Icon name={sign_for(stall.trade)} x="45" y="8" width="30" height="30"/></g>
    <rect class="inside" x="15" y="72" width="90" height="54"/>
    <Keeper trade={stall.trade}/>
    <Counter/>
    <Awning/>
    if light == :lit { <Visitors count={stall.crowd}/> }
    if light == :blown {
      <path class="smoke" d="M98 52c-9-9 8-13 0-22s6-12 1-20M22 52c7-7-6-11 0-19"/>
    }
  </svg>
}

view Awning() {
  for stripe in 0..6 {
    <path
      class="canvas"
      class.pale={stripe % 2 == 1}
      d="M{15 + stripe * 15} 53h15L{22 + stripe * 19} 74a9.5 7 0 0 1-19 0z"
    />
  }
  for x in [13, 107] {
    <ellipse class="paper-lamp" cx={x} cy="93" rx="6.5" ry="8"/>
  }
}

// Only a keeper's eyes show in a blackout.
view Keeper(trade: Trade) {
  <g class="keeper">
    <path class="shirt" d="M42 126q0-16 18-16t18 16z"/>
    <circle cx="60" cy="101" r="11.5" fill="hsl(26 58% {[76, 54, 66][Int(trade) % 3]}%)"/>
    <path d="M48 100a12 12 0 0 1 24 0q-6-3-9-7-6 5-15 7z" fill="#2b1a1c"/>
    <path d="M56.5 107q3.5 3 7 0" fill="none" stroke="#5c2418" stroke-linecap="round"/>
  </g>
  <g class="eyes">
    <ellipse cx="55.5" cy="102" rx="1.4" ry="1.8"/>
    <ellipse cx="64.5" cy="102" rx="1.4" ry="1.8"/>
  </g>
}

view Counter() {
  <path class="steam" d="M27 112q-3-4 0-7t0-7M33 112q3-4 0-7t0-7"/>
  <path class="canvas" d="M21 115h18a9 9 0 0 1-18 0zM82 111h8l-1 13h-6zM92 114h8l-1 10h-6z"/>
  <path class="shutter" d="M15 72h90v53H15zm0 16h90m-90 9h90m-90 9h90m-90 9h90"/>
  <rect class="front" x="11" y="127" width="98" height="32"/>
  <path class="canvas pale" d="M11 129l7 8 7-8 7 8 7-8 7 8 7-8 7 8 7-8 7 8 7-8 7 8 7-8 7 8 7-8z"/>
  <rect class="ledge" x="7" y="123" width="106" height="6" rx="2"/>
}

// One figure for each visitor, spreading out from the middle.
view Visitors(count: Int) {
  for visitor in 0..count {
    x = 60 + 6 * (2 * visitor + 1 - count)
    y = 143 + visitor * 5 % 8
    <g class="visitor" style.animation-delay="{visitor * 50}ms">
      <circle cx={x} cy={y} r="5"/>
      <path d="M{x - 7} 172V{y + 12}a7 7 0 0 1 14 0V172z"/>
    </g>
  }
}
