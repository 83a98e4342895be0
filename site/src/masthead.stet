// The title, the menu of nights, and the buttons for sound and help.
import icons { Icon }
import widgets/floating
import widgets/menus
import ./help { Help }
import ./late_seals
import ./leaving
import ./nights { Night }
import ./play
import ./results { Lantern, Seal }
import ./sharing
import ./sound

pub view Masthead() {
  var shows_help = false

  <header class="masthead">
    <h1>
      <span class="neon">"Black"<span class="faulty">"o"</span>"ut"</span>
      <span class="rest">" at the Night Market"</span>
    </h1>
    <menus.Menu
      class="nights"
      aria-label="{play.night.label}: choose a night"
      aria-describedby="market-number"
      placement={floating.Placement { align: :end }}
    >
      view label() {
        <span class="moon"><Icon name={icons.moon_star}/></span>
        <span class="tonight">
          {play.night.label}
          <small id="market-number">"Market {play.market_number}"</small>
        </span>
        <Icon name={icons.chevron_down}/>
      }
      for night in Night.all { <NightItem night={night}/> }
      <menus.MenuItem on.click={leaving.deal_next()}>
        <Icon name={icons.shuffle}/>"Deal a new market"
      </menus.MenuItem>
      <menus.MenuItem on.click={sharing.copy_link()}>
        <Icon name={icons.link}/>"Copy a link to this market"
      </menus.MenuItem>
    </menus.Menu>
    <button
      class="ghost icon"
      aria-label="Sound"
      data-tip="Sound"
      aria-pressed={sound.is_on}
      on.click={sound.toggle()}
    >
      <Icon name={if sound.is_on { icons.volume_2 } else { icons.volume_x }}/>
    </button>
    <button
      class="ghost icon"
      aria-label="How to play"
      data-tip="How to play"
      on.click={@shows_help = true}
    >
      <Icon name={icons.circle_question_mark}/>
    </button>
  </header>
  if @shows_help { <Help on.close={@shows_help = false}/> }
}

view NightItem(night: Night) {
  live best = play.best_on(night)
  live seal = late_seals.seal_on(night)
  live sealed = if @seal is some(spares) { ", seal of {spares}" } else { "" }

  <menus.RadioItem
    checked={night == play.night}
    aria-label="{night.label}, {@best} of 3 lanterns{@sealed}"
    on.click={play.go_to(night)}
  >
    <span class="won">
      for at in 0..3 { <Lantern is_lit={at < @best}/> }
    </span>
    <span class="night">
      {night.label}
      <small>"{night.stalls} stalls, {night.cords.with_noun("cord", "cords")}"</small>
    </span>
    if @seal is some(spares) { <Seal spares={spares}/> }
  </menus.RadioItem>
}
