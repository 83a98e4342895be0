// The three lanterns that a night can win, and why each was won or lost.
import ./leaving
import ./lineup { Lineup }
import ./market { Verdict }
import ./play
import ./stalls { total_crowd }
import ./words

table cheer(lanterns: Int) -> Str {
  3    => "A perfect night!"
  2    => "A good night."
  1    => "A rough night."
  else => "Lights out."
}

pub view Results(verdict: Verdict) {
  <section class="results" id="results" tabindex="-1" aria-label="Results">
    <div class="top">
      <h2 class="score">"{cheer(verdict.lanterns())} {verdict.lanterns()} of 3 lanterns."</h2>
      <Proof/>
      <button on.click={leaving.deal_next()}>"Another {play.night.label}"</button>
      if play.night.next() is some(next) {
        <button class="primary" on.click={play.go_to(next)}>"On to {next.label}"</button>
      }
    </div>
    <ul>
      <WiringPrize mistake={verdict.mistake}/>
      <LightsPrize verdict={verdict}/>
      <CrowdPrize verdict={verdict}/>
    </ul>
  </section>
}

view Proof() {
  <p class="proof">
    if play.game.seal() is some(spares) {
      <Seal spares={spares}/>
      <span>
        <b>"Proved!"</b>
        " You win the electrician's seal, with {spares.with_noun("spare", "spares")} left."
      </span>
    } else if play.game.was_proved {
      <span><b>"Proved,"</b> " but the seal takes three lanterns too."</span>
    } else {
      <span><b>"Not proved"</b> " by your notebook, so there's no seal."</span>
    }
  </p>
}

view WiringPrize(mistake: Lineup?) {
  if mistake is some(lineup) {
    <Prize title="The drawing is off" is_won={false}>
      "It has the wrong result for " <ShowLineup lineup={lineup}/>
    </Prize>
  } else {
    <Prize title="Wiring accepted" is_won>"It gives the right blackouts for every lineup."</Prize>
  }
}

view LightsPrize(verdict: Verdict) {
  <Prize
    title={if verdict.stayed_lit { "The lights stayed on" } else { "There was a blackout" }}
    is_won={verdict.stayed_lit}
  >
    if verdict.stayed_lit {
      "You opened for {total_crowd(play.stalls, verdict.lineup)} visitors with "
    } else {
      "You opened with "
    }
    <ShowLineup lineup={verdict.lineup}/>
  </Prize>
}

view CrowdPrize(verdict: Verdict) {
  live most = total_crowd(play.stalls, verdict.busiest)

  if verdict.is_busiest {
    <Prize title="The busiest lineup" is_won>
      "These cords can't serve more than {@most} visitors."
    </Prize>
  } else {
    <Prize title="Not the best lineup" is_won={false}>
      "You could have kept {@most} visitors with " <ShowLineup lineup={verdict.busiest}/>
    </Prize>
  }
}

view ShowLineup(lineup: Lineup) {
  <button class="plain show" on.click={play.set_switches(lineup)}>
    {words.names(play.stalls, lineup)}
  </button>
}

view Prize(title: Str, is_won: Bool, children: view()) {
  <li class="prize">
    <span class="hook"><Lantern is_lit={is_won}/></span>
    <div><h3>{title}</h3><p>children()</p></div>
  </li>
}

pub view Lantern(is_lit: Bool) {
  <svg class="lantern" class.lit={is_lit} viewBox="0 0 40 60" aria-hidden="true">
    <ellipse class="paper" cx="20" cy="27" rx="19" ry="17"/>
    <path class="ribs" d="M20 10v34M17 10q-15 17 0 34M23 10q15 17 0 34"/>
    <path class="trim" d="M19 0h2v7h7v5H12V7h7zM12 42h16v5h-7l2 13h-6l2-13h-7z"/>
  </svg>
}

pub view Seal(spares: Int) {
  <span class="seal" aria-hidden="true">"{spares}"</span>
}
