import ./diagram { Diagram }
import ./play
import ./street { Street }
import ./switchboard { Switchboard }

view Page() {
  <div class="market dark">
    <main class="stage">
      <h1>"Blackout at the Night Market"</h1>
      <Switchboard/>
      <Street/>
      <section class="ground" aria-label="Under the street">
        <Diagram wiring={play.game.drawing}/>
      </section>
    </main>
  </div>
}
