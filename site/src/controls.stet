// The switches, their keys, and the help.
import icons { Drawing, Icon }
import widgets/dialog
import widgets/shortcuts { Command }
import widgets/tooltips
import ./tray { Choice }

type Action = choose(Choice) | pause | hurry | help

var is_paused = false
var is_hurrying = false
var shows_help = false
var listener = shortcuts.Listener()

// How many seconds pass on the beach for each real one.
pub live speed: F32 = if @is_paused { 0 } else if @is_hurrying { 3 } else { 1 }

live commands = Choice.all.map(choice => Command {
  id: Action.choose(choice),
  label: "{choice.label} shell",
  keys: "{Int(choice) + 1}",
})
  + [
    Command { id: Action.pause, label: "Pause", keys: "p" },
    Command { id: Action.hurry, label: "Fast forward", keys: "f" },
    Command { id: Action.help, label: "Help", keys: "?" },
  ]

pub fn press(event: KeyEvent) {
  pressed = @listener.press(event, @commands) else return
  match pressed {
    :choose(choice) => tray.choose(choice)
    :pause => @is_paused = not @is_paused
    :hurry => @is_hurrying = not @is_hurrying
    :help => @shows_help = true
  }
}

pub view Controls() {
  <div class="panel controls">
    <Switch label="Pause" icon={icons.pause} is_on={edit @is_paused}/>
    <Switch label="Fast forward" icon={icons.fast_forward} is_on={edit @is_hurrying}/>
    <button class="ghost icon" aria-label="Help" data-tip="Help" on.click={@shows_help = true}>
      <Icon name={icons.info}/>
    </button>
  </div>
  <tooltips.Tooltips/>
  if @shows_help { <Help on.close={@shows_help = false}/> }
}

view Switch(label: Str, icon: Drawing, edit is_on: Bool) {
  <button
    class="ghost icon"
    aria-label={label}
    data-tip={label}
    aria-pressed={@is_on}
    on.click={@is_on = not @is_on}
  >
    <Icon name={icon}/>
  </button>
}

view Help(on.close) {
  <dialog.Dialog aria-label="How the exchange works" on.close={on.close()}>
    <div class="stack">
      <h2>"How the exchange works"</h2>
      <p>
        "A crab that has outgrown its shell will wait beside one that's too large. Once a big "
        "enough crab comes, each takes the shell of the one ahead, and a hatchling gets the last."
      </p>
      <ul>
        <li>"Tap the sand to drop a shell. Larger ones draw longer lines."</li>
        <li>"Tap a waiting crab to shoo it, and see the line close up."</li>
        <li>
          "Each crab that moves trails a thread. Pick a gift in the list to see how far it went."
        </li>
        <li>"Drag to look around, and scroll or pinch to zoom."</li>
      </ul>
      <shortcuts.Sheet commands={@commands}/>
      <button class="primary" on.click={on.close()}>"Back to the beach"</button>
    </div>
  </dialog.Dialog>
}
