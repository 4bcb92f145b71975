// The panel that has Adopt and the adopted crabs' names, and the card that's open.
import icons { Icon }
import ./card { Card }
import ./ledger { Dot }
import ./presses
import ./stage
import ./tray { Choice }

pub fn toggle_adopting() { tray.set_adopting(stage.can_adopt and not tray.is_adopting) }

// Give goes once it's pressed, and Let go may take its place.
fn press_give(pet: Card, offer: Choice, click: PointerEvent) {
  presses.guard_spot(click)
  stage.hand_over(pet, offer)
}

pub view Pets() {
  <div class="adoption" tabindex="-1">
    <div class="panel pets" role="group" aria-label="Adopted crabs">
      <button
        class="plain adopt"
        aria-pressed={tray.is_adopting}
        disabled={not stage.can_adopt}
        on.click={toggle_adopting()}
      >
        <Icon name={icons.heart}/>
        "Adopt"
      </button>
      for pet in stage.cards { <NameButton pet={pet}/> }
    </div>
    for pet in stage.cards {
      if stage.open_card == pet.crab { <PetCard pet={pet}/> }
    }
  </div>
}

view NameButton(pet: Card) {
  state = if pet.is_cramped { "cramped" } else { "content" }

  <button
    class="plain name"
    class.cramped={pet.is_cramped}
    aria-label={pet.name.label}
    aria-description={state}
    aria-pressed={stage.open_card == pet.crab}
    on.click={stage.toggle_card(pet.crab)}
  >
    {pet.name.label}
    <small>{state}</small>
  </button>
}

view PetCard(pet: Card) {
  <section class="panel pet-card" aria-label="{pet.name.label}'s card" tabindex="0">
    <p>{pet.caption}</p>
    <div>
      // Give is first, so that it stays put as the remark comes and goes.
      if pet.offer is some(offer) {
        <button class="primary give" on.click={press_give(pet, offer, event)}>
          "Give {offer.label}"
        </button>
      }
      if pet.remark is some(remark) { <strong>{remark}</strong> }
      <button class="link" on.click={stage.let_go(pet.crab)}>"Let go"</button>
    </div>
    if not pet.story.is_empty() {
      <ol aria-label="Story">
        for rank, line in pet.story key rank { <li><Dot dye={line.dye}/>{line.text}</li> }
      </ol>
    }
  </section>
}
