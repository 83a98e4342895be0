// The record of every trial, and of whether the drawing fits it.
import fields
import icons { Icon }
import extra/data_table
import ./booth { sign_for }
import ./game { Trial }
import ./play
import ./stalls { total_draw }
import ./words

// These are the values that the table sorts by.
data Entry { number: Int, load: Int, blown: Int, fits: Bool }
Entry is fields.Fields

live trials = play.game.notebook

live entries = List.filled_by(@trials.size, at => Entry {
  number: at + 1,
  load: total_draw(play.stalls, @trials[at].lineup),
  blown: @trials[at].seen.blown,
  fits: play.fits[at],
})

live columns = [
  data_table.column("number", "#"),
  data_table.column("stalls", "Stalls", has_data: false),
  data_table.column("load", "Amps"),
  data_table.column("blown", "Blew"),
  data_table.column("fits", "Fits"),
]

pub view Notebook() {
  <section class="notebook light" aria-label="Notebook">
    <h2>"Notebook"</h2>
    if @entries.is_empty() {
      <FirstPage/>
    } else {
      <p class="tally">
        "Your drawing fits {play.fitting} of {@entries.size.with_noun("trial", "trials")}."
      </p>
      <div class="pages"><Trials/></div>
    }
  </section>
}

// The markup is our own, since the stalls have to stay in columns even on a phone.
view Trials() {
  live table = data_table.table(
    @entries,
    entry => "{entry.number}",
    @columns,
    default_sort: "-number",
    is_paged: false,
  )

  <table aria-label="Trials">
    <thead>
      <tr>
        for column in @columns key column.field {
          <Heading column={column} sort={@table.sort} on.sort={@table.click_header(column.field)}/>
        }
      </tr>
    </thead>
    <tbody>
      for entry in @table.rows_at(@table.positions) key entry.number { <Line entry={entry}/> }
    </tbody>
  </table>
}

view Heading(column: data_table.Column, sort: data_table.Sort?, on.sort) {
  live order = match sort {
    some(by) if by.field == column.field => if by.is_descending {
      "descending"
    } else {
      "ascending"
    }
    else => "none"
  }

  <th scope="col" aria-sort={@order}>
    if column.has_data {
      <button class="plain" on.click={on.sort()}>{column.label}</button>
    } else {
      {column.label}
    }
  </th>
}

view Line(entry: Entry) {
  trial = @trials.get(entry.number - 1) else return

  <tr class.current={trial.lineup == play.switches}>
    <td><span class="turn" class.tip={trial.is_tip}>"{entry.number}"</span></td>
    <td><Lamps trial={trial} number={entry.number}/></td>
    <td><b class="amps">"{entry.load}"</b></td>
    <td><span class="blew" class.some={entry.blown > 0}>"{entry.blown}"</span></td>
    <td><Fit fits={entry.fits}/></td>
  </tr>
}

view Fit(fits: Bool) {
  <span class="fit" class.wrong={not fits}>
    <Icon name={if fits { icons.check } else { icons.x }}/>
    <span class="sr-only">
      if fits { "yes" } else { "no" }
    </span>
  </span>
}

// The street in miniature. Pressing it sets the switches as they were.
view Lamps(trial: Trial, number: Int) {
  live story = words.what_happened(play.stalls, trial.lineup, trial.seen)

  <button
    class="plain lamps"
    aria-label="Trial {number}: {words.names(play.stalls, trial.lineup)}. {@story}"
    aria-current={trial.lineup == play.switches}
    on.click={play.set_switches(trial.lineup)}
  >
    for place, stall in play.stalls key place {
      <span
        class="lamp trade-{stall.trade.name}"
        class.on={trial.lineup.has(place)}
        class.out={trial.seen.dark.has(place)}
      >
        if trial.lineup.has(place) { <Icon name={sign_for(stall.trade)}/> }
      </span>
    }
  </button>
}

view FirstPage() {
  <div class="first-page">
    <p>
      "Nobody remembers how this market was wired. One generator feeds it all, through cords that are buried under the street."
    </p>
    <ol>
      <li>
        <b>"Blow some fuses."</b>" Pick stalls, put the power on, and see which go dark together."
      </li>
      <li>
        <b>"Draw the wiring."</b>
        " Add cords, move plugs and set each fuse, until it fits every trial."
      </li>
      <li>
        <b>"Open the market"</b>" with the lineup that brings the most visitors and stays lit."
      </li>
    </ol>
  </div>
}
