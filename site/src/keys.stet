// The keyboard. The arrows are held, or aim with Shift, and every other key is a command.
import icons { Icon }
import widgets/dialog
import widgets/shortcuts { Command }
import ./hold { Arrow }
import ./playing
import ./remote
import ./steel/cue { Cue }
import ./steel/spot { Spot }
import ./takes

type Action =
  | strike(Spot)
  | strike_at_aim
  | swap_tool
  | next_ring
  | perform(Cue)
  | hush
  | record
  | list_keys

const commands: List<Command<Action>> = [
  Command { id: :strike(Spot { x: 190, y: 160 }), label: "Strike the top left", keys: "q" },
  Command { id: :strike(Spot { x: 590, y: 120 }), label: "Strike the top right", keys: "e" },
  Command { id: :strike(Spot { x: 500, y: 500 }), label: "Strike the middle", keys: "s" },
  Command { id: :strike(Spot { x: 370, y: 870 }), label: "Strike the bottom left", keys: "z" },
  Command { id: :strike(Spot { x: 810, y: 840 }), label: "Strike the bottom right", keys: "c" },
  Command { id: :strike_at_aim, label: "Strike where you’ve aimed", keys: "x" },
  Command { id: :swap_tool, label: "Pick up or put down the hammer", keys: "h" },
  Command { id: :next_ring, label: "Let it ring: Short, Normal or Long", keys: "l" },
  Command { id: :perform(:whoop), label: Cue.whoop.title, keys: "1" },
  Command { id: :perform(:thunder), label: Cue.thunder.title, keys: "2" },
  Command { id: :perform(:pop), label: Cue.pop.title, keys: "3" },
  Command { id: :perform(:storm), label: Cue.storm.title, keys: "4" },
  Command { id: :hush, label: "Hush", keys: "escape" },
  Command { id: :record, label: "Record, or stop recording", keys: "r" },
  Command { id: :list_keys, label: "Show these keys", keys: "?" },
]

var listener = shortcuts.Listener()
var is_listing = false

fn run(command: Action) {
  match command {
    :strike(spot) => playing.strike(spot)
    :strike_at_aim => playing.strike_at_aim()
    :swap_tool => playing.pick_up(if playing.tool == :hammer { :knuckle } else { :hammer })
    :next_ring => remote.give_order(:next_ring)
    :perform(cue) => if playing.can_perform(cue) { playing.start_or_stop(cue) }
    :hush => playing.hush()
    :record => takes.record_or_stop()
    :list_keys => @is_listing = true
  }
}

fn arrow_of(event: KeyEvent) -> Arrow? { Arrow.all.first_where(arrow => arrow.key == event.key) }

// With Alt, Ctrl or ⌘ held, an arrow is the browser's.
pub fn key_down(event: KeyEvent) {
  if arrow_of(event) is some(arrow) and not (event.alt or event.ctrl or event.meta) {
    event.prevent_default()
    if not playing.heed_key(arrow, event.repeat) { return }
    if event.shift { playing.move_aim(arrow) } else { playing.press_arrow(arrow) }
  } else if not event.repeat and @listener.press(event, commands) is some(command) {
    run(command)
  }
}

// While the slider has the focus, the arrows move that and don't hold the sheet.
pub fn key_down_on_slider(event: KeyEvent) {
  arrow = arrow_of(event) else return
  event.stop_propagation()
  if not playing.heed_key(arrow, event.repeat) { event.prevent_default() }
}

pub fn key_up(event: KeyEvent) {
  if arrow_of(event) is some(arrow) { playing.release_arrow(arrow) }
}

pub view KeyList() {
  <button class="ghost small key-list wide-only" on.click={@is_listing = true}>
    <Icon name={icons.keyboard}/>"Play by keyboard"
  </button>
  if @is_listing {
    <dialog.Dialog class="keys" aria-label="Keys" on.close={@is_listing = false}>
      <h2>"Keys"</h2>
      <p>
        "Hold " <kbd>"→"</kbd> " to arch the sheet and " <kbd>"←"</kbd> " to flatten it. Drum on "
        <kbd>"↑"</kbd> " and " <kbd>"↓"</kbd> " to shake it. Hold " <kbd>"Shift"</kbd>
        " to aim with the arrows."
      </p>
      <shortcuts.Sheet commands={commands}/>
      <button on.click={@is_listing = false}>"Close"</button>
    </dialog.Dialog>
  }
}
