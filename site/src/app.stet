import worker
import widgets/dialog { ConfirmDialog }
import widgets/toasts { ToastList }
import widgets/tooltips { Tooltips }
import ./auntie { Auntie }
import ./background
import ./copier { BrowserCopier, Copier }
import ./damage_notice { DamageNotice }
import ./editor { Editor }
import ./excavation { Excavation }
import ./game { Game }
import ./keys
import ./late_seals { with_late_seal }
import ./masthead { Masthead }
import ./notebook { Notebook }
import ./opening { Opening }
import ./play
import ./progress { Progress }
import ./results { Results }
import ./sharing { UncopiedLink }
import ./sound
import ./speaker { Speaker, WebAudio }
import ./street { Street }
import ./switchboard { Switchboard }

// Opening can't be undone, so no button, key or task does it without a yes. A saved night that was
// open is only opened again.
claim before play.open_market() { dialog.confirm(title: "Open the market?") returned true }
claim never uses Game.open except [play.open_market, Progress.resumed]

// Nor can leaving a market be undone, so that takes a yes too, unless there's nothing to lose.
claim before play.deal_market(_) {
  dialog.confirm(title: "Leave this market?") returned true or Game.is_under_way returned false
}

claim never uses Progress.with_market except [play.deal_market]

// No market is replaced with its seal still unsaved.
claim before Progress.with_market(left, _) { with_late_seal returned left }

// A worker needs the connection to start, so only the function that gives up on it may ask for one.
claim never uses worker.Workers except [background.run]

// Every note goes through the one function that heeds the Sound button.
claim never uses Speaker except [sound.tone]

with Speaker = WebAudio {}, Copier = BrowserCopier {}

view Page() {
  <div class="market dark" on.keydown={keys.press(event)}>
    <main class="stage">
      <Masthead/>
      if play.game.verdict is some(verdict) { <Results verdict={verdict}/> } else { <Switchboard/> }
      <Street/>
      <section class="ground" key={play.sitting} aria-label="Under the street">
        if play.game.is_over() { <Excavation/> } else { <Editor/> }
      </section>
    </main>
    <aside class="desk">
      <Notebook/>
      if not play.game.is_over() {
        <Auntie key={play.sitting}/>
        <Opening/>
      }
    </aside>
    <UncopiedLink/>
    <DamageNotice/>
    <ToastList class="notices"/>
    <ConfirmDialog/>
    <Tooltips/>
  </div>
}
