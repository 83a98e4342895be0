// The rules in full.
import widgets/dialog { Dialog }
import widgets/shortcuts
import ./keys

pub view Help(on.close) {
  <Dialog class="help" aria-label="How to play" on.close={on.close()}>
    <h2 tabindex="-1" autofocus>"How to play"</h2>
    <p>
      "Each stall is plugged into the generator or into a buried cord, and cords can be plugged into other cords. The generator and each cord have one fuse."
    </p>
    <h3>"Fuses"</h3>
    <ul>
      <li>
        "A fuse blows only when its load is "
        <b>"more than"</b>
        " its rating, so a 7 A fuse carries 7 A."
      </li>
      <li>
        "Fuses are checked "
        <b>"farthest from the generator first"</b>
        ". One that blows takes its stalls off the load, which can save those nearer the generator."
      </li>
      <li>
        "Each blown fuse takes a spare. When they're gone, the trials are over, but you can still draw and open."
      </li>
    </ul>
    <h3>"Three lanterns to win"</h3>
    <ul>
      <li>
        "A drawing that gives the "
        <b>"same blackouts"</b>
        " as the real wiring, for every lineup. It needn't look the same."
      </li>
      <li>"An opening lineup that " <b>"stays lit"</b> "."</li>
      <li>"One that also brings the " <b>"most visitors"</b> " that the real wiring allows."</li>
    </ul>
    <h3>"Proving your drawing"</h3>
    <ul>
      <li>
        "After your first trial, each fuse shows the "
        <b>"range"</b>
        " of ratings at which your drawing would fit every trial, if you changed nothing else. Fitting goes by the dark stalls alone, and a drawing that fits can still be wrong."
      </li>
      <li>
        "A wiring is "
        <b>"possible"</b>
        " if it has no more cords than are buried, has ratings from 1 to 99, and gives every trial its dark stalls and its count of blown fuses. Auntie's tips count as trials."
      </li>
      <li>
        "Your drawing is "
        <b>"proved"</b>
        " when every possible wiring has the same blackouts as it does, for every lineup. Then it's sure to be accepted."
      </li>
      <li>
        <b>"Check my drawing"</b>
        " is free, and goes only by what you can see. It switches on the earliest trial that doesn't fit, or else a lineup that's still in doubt, for you to try. If there's neither, your drawing is proved. Its answer goes when your drawing or notebook changes."
      </li>
      <li>
        "Three lanterns with a proved drawing win the "
        <b>"electrician's seal"</b>
        ", whether or not you pressed Check. It bears the number of spares that you had left, even 0. The list of nights shows each night's highest."
      </li>
    </ul>
    <h3>"Sending a market to a friend"</h3>
    <ul>
      <li>
        "Each market has a number, which is shown with its night. "
        <b>"Copy a link to this market"</b>
        " is in the list of nights. The link gives everyone the same market, and tells nothing of its wiring or of your play."
      </li>
      <li>
        "Following a link starts its market afresh, unless that night is at it already. It asks first if that would throw away a game that's under way. Your lanterns, seals and other nights are kept."
      </li>
    </ul>
    <h3>"Tricks of the trade"</h3>
    <ul>
      <li>
        "Creep up an amp at a time. It's free until something blows, and then you know the limit."
      </li>
      <li>
        "Switch on a bystander too. If it stays lit, it doesn't draw through the fuse that blew."
      </li>
      <li>"Press a row of the notebook to see what your drawing makes of that trial."</li>
    </ul>
    <details>
      <summary>"Keys"</summary>
      <shortcuts.Sheet commands={keys.commands}/>
    </details>
    <footer><button class="primary" on.click={on.close()}>"Got it"</button></footer>
  </Dialog>
}
