// The real wiring, dug up at the end of the night, to compare with the drawing.
import widgets/tabs
import ./diagram { Diagram }
import ./play

table Layer | label: Str {
  real      | "The real wiring"
  drawn     | "Your drawing"
}

pub view Excavation() {
  var layer = Layer.real

  <tabs.Panel id="layers" class="layer">
    <Diagram wiring={if @layer == :real { play.game.market.wiring } else { play.game.drawing }}/>
  </tabs.Panel>
  <div class="toolbar">
    <div class="caption"><h2>"Dug up"</h2><p>"Flip any switches you like now. It's free."</p></div>
    <tabs.Tabs
      id="layers"
      aria-label="Wiring to show"
      items={Layer.all}
      selected={@layer}
      on.select={@layer = value}
    >
      view label(choice) { {choice.label} }
    </tabs.Tabs>
  </div>
}
