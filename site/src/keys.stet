// The keyboard's shortcuts.
import widgets/shortcuts { Command, Listener }
import ./checker
import ./lineup { Lineup, Place }
import ./play
import ./sketch

pub type Shortcut = flip(Place) | all_off | power_on | add_cord | check | undo | redo | let_go

var listener = Listener()

pub live commands = switch_commands() + if play.game.is_over() { [] } else { playing_commands() }

fn switch_commands() -> List<Command<Shortcut>> {
  flips = List.filled_by(play.stalls.size, place => Command {
    id: Shortcut.flip(place),
    label: "Switch {play.stalls[place].trade.label}",
    keys: "{place + 1}",
  })

  flips + [Command { id: Shortcut.all_off, label: "Switch all off", keys: "0" }]
}

fn playing_commands() -> List<Command<Shortcut>> {
  [
    Command { id: :power_on, label: "Power on", keys: "p" },
    Command { id: :add_cord, label: "Add a cord", keys: "c" },
    Command { id: :check, label: "Check my drawing", keys: "k" },
    Command { id: :let_go, label: "Put a plug back", keys: "escape" },
    Command { id: :undo, label: "Undo", keys: "mod+z" },
    Command { id: :redo, label: "Redo", keys: "mod+shift+z" },
  ]
}

pub fn press(event: KeyEvent) {
  shortcut = @listener.press(event, @commands) else return
  match shortcut {
    :flip(place) => play.flip(place)
    :all_off => play.set_switches(Lineup {})
    :power_on => play.try_switches()
    :add_cord => sketch.add_cord()
    :check => checker.check()
    :let_go => sketch.let_go()
    :undo => sketch.undo()
    :redo => sketch.redo()
  }
}
