// The row of shells that the player chooses from.
import icons { Icon }
import ./rules/fit { Millimeters }

pub table Choice | label: Str | size: Millimeters {
  tiny           | "Tiny"     | 20
  small          | "Small"    | 30
  medium         | "Medium"   | 40
  large          | "Large"    | 50
  huge           | "Huge"     | 60
}

pub var chosen = Choice.large

// While this is on, a tap adopts a crab in place of dropping the chosen shell.
pub var is_adopting = false

pub fn choose(choice: Choice) { (@chosen, @is_adopting) = (choice, false) }
pub fn set_adopting(is_on: Bool) { @is_adopting = is_on }

pub view Tray() {
  <div class="panel tray" role="group" aria-label="Shell to drop">
    for choice in Choice.all {
      <button
        class="plain"
        aria-label={choice.label}
        aria-pressed={choice == @chosen}
        on.click={choose(choice)}
      >
        <span class="picture" style.font-size="{choice.size}px"><Icon name={icons.shell}/></span>
        {choice.label}
        <small>"{choice.size} mm"</small>
      </button>
    }
  </div>
}
