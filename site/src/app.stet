import ./street { Street }
import ./switchboard { Switchboard }

view Page() {
  <div class="market dark">
    <main class="stage">
      <h1>"Blackout at the Night Market"</h1>
      <Switchboard/>
      <Street/>
    </main>
  </div>
}
