// The panel for adopting crabs.
import icons { Icon }
import ./stage
import ./tray

pub fn toggle_adopting() { tray.set_adopting(stage.can_adopt and not tray.is_adopting) }

pub view Pets() {
  <div class="adoption">
    <div class="panel pets" role="group" aria-label="Adopted crabs">
      <button
        class="plain adopt"
        aria-pressed={tray.is_adopting}
        disabled={not stage.can_adopt}
        on.click={toggle_adopting()}
      >
        <Icon name={icons.heart}/>
        "Adopt"
      </button>
    </div>
  </div>
}
