// The switches, their keys, and the help.
import icons { Drawing, Icon }
import widgets/dialog
import widgets/shortcuts { Command }
import widgets/tooltips
import ./chimes
import ./pets
import ./presses
import ./tray { Choice }

type Action = choose(Choice) | adopt | pause | hurry | sound | help

var is_paused = false
var is_hurrying = false
var shows_help = false
var listener = shortcuts.Listener()

// How many seconds pass on the beach for each real one.
pub live speed: F32 = if @is_paused { 0 } else if @is_hurrying { 3 } else { 1 }

live commands = Choice.all.map(choice => Command {
  id: Action.choose(choice),
  label: "{choice.label} shell",
  keys: "{Int(choice) + 1}",
})
  + [
    Command { id: Action.adopt, label: "Adopt", keys: "a" },
    Command { id: Action.pause, label: "Pause", keys: "p" },
    Command { id: Action.hurry, label: "Fast forward", keys: "f" },
    Command { id: Action.sound, label: "Sound", keys: "s" },
    Command { id: Action.help, label: "Help", keys: "?" },
  ]

pub fn press(event: KeyEvent) {
  if event.repeat { return }
  if @listener.press(event, @commands) is some(wanted) { perform(wanted) }
}

fn perform(wanted: Action) {
  match wanted {
    :choose(choice) => tray.choose(choice)
    :adopt => pets.toggle_adopting()
    :pause => @is_paused = not @is_paused
    :hurry => @is_hurrying = not @is_hurrying
    :sound => chimes.toggle()
    :help => @shows_help = true
  }
}

pub view Controls() {
  <div class="panel controls">
    <Tool label="Pause" icon={icons.pause} does={:pause} is_on={@is_paused}/>
    <Tool label="Fast forward" icon={icons.fast_forward} does={:hurry} is_on={@is_hurrying}/>
    <Tool label="Sound" icon={icons.music} does={:sound} is_on={chimes.is_on}/>
    <Tool label="Help" icon={icons.info} does={:help}/>
  </div>
  <tooltips.Tooltips/>
  if @shows_help { <Help on.close={@shows_help = false}/> }
}

view Tool(label: Str, icon: Drawing, does: Action, is_on: Bool? = none) {
  <button
    class="ghost icon"
    aria-label={label}
    data-tip={label}
    aria-pressed={is_on}
    on.click={perform(does)}
  >
    <Icon name={icon}/>
  </button>
}

view Help(on.close) {
  <dialog.Dialog
    aria-label="How the exchange works"
    on.close={on.close()}
    on.pointerdown={presses.come_down(event)}
  >
    <div class="stack">
      // Otherwise the button at the end would get the focus, and the help would scroll to it.
      <h2 tabindex="-1" autofocus on.keydown.enter.prevent={on.close()}>
        "How the exchange works"
      </h2>
      <p>
        "A crab that has outgrown its shell will wait beside one that's too large. Once a big "
        "enough crab comes, each takes the shell of the one ahead, and a hatchling gets the last."
      </p>
      <ul>
        <li>"Tap the sand to drop a shell. Larger ones draw longer lines."</li>
        <li>"Point at a crab, or hold a finger on it, to see how its shell fits."</li>
        <li>"Tap a waiting crab to shoo it, and see the line close up."</li>
        <li>
          "Each crab that moves trails a thread. Pick a gift in the list to see how far it went."
        </li>
        <li>
          "Press Adopt and tap a crab, to raise it from shell to shell. It grows fast, but it's shy: "
          "when it's cramped, drop the shell that its card suggests inside its circle."
        </li>
        <li>
          "If one of the five sizes would fit a cramped crab better, its card has Give, which names that "
          "size. Press it, and the crab moves in at once and leaves its old shell for the others."
        </li>
        <li>"Drag to look around, and scroll or pinch to zoom."</li>
        <li>
          "Or Tab to the beach, aim with the arrows (Shift for small steps), and tap with Enter."
        </li>
      </ul>
      <shortcuts.Sheet commands={@commands}/>
      <button class="primary" on.click={on.close()}>"Back to the beach"</button>
    </div>
  </dialog.Dialog>
}
