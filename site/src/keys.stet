// The keyboard shortcuts.
import widgets/shortcuts { Command, Listener }
import ./aiming
import ./progress
import ./ruler
import ./rules/aim { BlobSize }
import ./session
import ./stage

pub type Shortcut =
  | turn(Int)
  | push(Int)
  | choose(BlobSize)
  | lob
  | call_goat
  | skip
  | undo
  | start_over
  | heights
  | forecast

// The arrows turn with the map. On a tall one the volcano faces down, so its right is on the left.
pub live commands: List<Command<Shortcut>> = [
  Command { id: :turn(-2), label: "Turn left", keys: if stage.is_tall { "right" } else { "up" } },
  Command { id: :turn(2), label: "Turn right", keys: if stage.is_tall { "left" } else { "down" } },
  Command { id: :push(-2), label: "Weaker", keys: if stage.is_tall { "up" } else { "left" } },
  Command { id: :push(2), label: "Stronger", keys: if stage.is_tall { "down" } else { "right" } },
  Command { id: :choose(:small), label: "Spit", keys: "1" },
  Command { id: :choose(:medium), label: "Dollop", keys: "2" },
  Command { id: :choose(:large), label: "Whopper", keys: "3" },
  Command { id: :lob, label: "Lob", keys: "l" },
  Command { id: :call_goat, label: "Send the goat", keys: "g" },
  Command { id: :skip, label: "Skip the wait", keys: "s" },
  Command { id: :undo, label: "Undo", keys: "z" },
  Command { id: :start_over, label: "Start over", keys: "r" },
  Command { id: :heights, label: "Show heights", keys: "h" },
  Command { id: :forecast, label: "Forecast", keys: "f" },
]

var listener = Listener()

pub fn press(event: KeyEvent) {
  shortcut = @listener.press(event, @commands) else return

  // Holding a key sweeps the aim, but doesn't empty the volcano.
  if event.repeat and shortcut is not (:turn(_) | :push(_)) { return }
  match shortcut {
    :turn(degrees) => aiming.steer(aiming.aim.nudged(turn: degrees))
    :push(percent) => aiming.steer(aiming.aim.nudged(push: percent))
    :choose(size) => aiming.choose_size(size)
    :lob => aiming.lob()
    :call_goat => session.call_goat()
    :skip => session.skip()
    :undo => session.take_back()
    :start_over => session.start_over()
    :heights => ruler.toggle()
    :forecast => progress.toggle_forecast()
  }
}
