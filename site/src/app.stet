import widgets/tooltips { Tooltips }
import ./auntie { Auntie }
import ./editor { Editor }
import ./notebook { Notebook }
import ./sketch
import ./street { Street }
import ./switchboard { Switchboard }

view Page() {
  <div class="market dark" on.keydown.escape={sketch.let_go()}>
    <main class="stage">
      <h1>"Blackout at the Night Market"</h1>
      <Switchboard/>
      <Street/>
      <section class="ground" aria-label="Under the street"><Editor/></section>
    </main>
    <aside class="desk">
      <Notebook/>
      <Auntie/>
    </aside>
    <Tooltips/>
  </div>
}
