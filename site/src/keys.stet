// The keyboard's shortcuts.
import widgets/shortcuts { Command }
import ./game
import ./panels/help
import ./parking
import ./playback
import ./rules/machines { Kind }
import ./words

pub type Action = pick(Kind) | pull | cancel | help

fn all_commands() -> List<Command<Action>> {
  var all = List<Command<Action>>()
  for at, kind in machines.fleet + machines.for_hire {
    all.push(Command { id: Action.pick(kind), label: words.title(kind), keys: "{at + 1}" })
  }

  all.push(Command { id: Action.pull, label: "Pull", keys: "p" })
  all.push(Command { id: Action.cancel, label: "Cancel or skip", keys: "escape" })
  all.push(Command { id: Action.help, label: "These rules", keys: "?" })
  all
}

// As a constant, this would stop the proof of the claims in app.stet.
pub live commands = all_commands()

var listener = shortcuts.Listener()

pub fn press(event: KeyEvent) {
  chosen = @listener.press(event, @commands) else return

  // A key that's held down acts once, since a second pull would be paid for and can't be undone.
  if event.repeat { return }
  match chosen {
    :pick(kind) => parking.pick(kind, by_keyboard: true)
    :pull => game.play(:pull)
    :cancel => if playback.is_pulling { playback.end() } else { parking.cancel() }
    :help => help.open()
  }
}
