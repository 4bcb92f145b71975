// What the page shows of adopted crabs: the panel that has Adopt and their names, the card that's
// open, and their tags.
import icons { Icon }
import ./card { Card }
import ./ledger { Dot }
import ./orders
import ./presses
import ./rules/colony { CrabId }
import ./tags { Tag }
import ./tray { Choice }
import ./viewport
import ./world/crowd { Crowd }
import ./world/pet { Name }

var name_tags: List<Tag> = []
var cards: List<Card> = []
live can_adopt = @cards.size < Name.all.size

// The crab whose card is open.
var open_card: CrabId? = none

// Call this on each frame.
pub fn update(crowd: Crowd) {
  (placed, written) = (tags.all_on(crowd, viewport.camera), card.all_on(crowd))
  if placed != @name_tags { @name_tags = placed }
  if written != @cards { @cards = written }
  if @open_card is some(id) and not crowd.pets.has(id) { show_card(none) }
}

// Opens a crab's card and has the view follow it, or with none closes the card.
pub fn show_card(crab: CrabId?) {
  @open_card = crab
  viewport.follow(crab)
}

fn toggle_card(id: CrabId) {
  show_card(if @open_card == id { none } else { id })
}

pub fn toggle_adopting() { tray.set_adopting(@can_adopt and not tray.is_adopting) }

// Give goes once it's pressed, and Let go may take its place.
fn press_give(pet: Card, offer: Choice, click: PointerEvent) {
  presses.guard_spot(click)
  orders.add(:hand_over(pet.crab, pet.name, offer.size))
}

pub view Pets() {
  <div class="adoption" tabindex="-1">
    <div class="panel pets" role="group" aria-label="Adopted crabs">
      <button
        class="plain adopt"
        aria-pressed={tray.is_adopting}
        disabled={not @can_adopt}
        on.click={toggle_adopting()}
      >
        <Icon name={icons.heart}/>
        "Adopt"
      </button>
      for pet in @cards { <NameButton pet={pet}/> }
    </div>
    for pet in @cards {
      if @open_card == pet.crab { <PetCard pet={pet}/> }
    }
  </div>
}

view NameButton(pet: Card) {
  state = if pet.is_cramped { "cramped" } else { "content" }

  <button
    class="plain name"
    class.cramped={pet.is_cramped}
    aria-label={pet.name.label}
    aria-description={state}
    aria-pressed={@open_card == pet.crab}
    on.click={toggle_card(pet.crab)}
  >
    {pet.name.label}
    <small>{state}</small>
  </button>
}

view PetCard(pet: Card) {
  <section class="panel pet-card" aria-label="{pet.name.label}'s card" tabindex="0">
    <p>{pet.caption}</p>
    <div>
      // Give is first, so that it stays put as the remark comes and goes.
      if pet.offer is some(offer) {
        <button class="primary give" on.click={press_give(pet, offer, event)}>
          "Give {offer.label}"
        </button>
      }
      if pet.remark is some(remark) { <strong>{remark}</strong> }
      <button class="link" on.click={orders.add(:let_go(pet.crab))}>"Let go"</button>
    </div>
    if not pet.story.is_empty() {
      <ol aria-label="Story">
        for rank, line in pet.story key rank { <li><Dot dye={line.dye}/>{line.text}</li> }
      </ol>
    }
  </section>
}

pub view NameTags() {
  for tag in @name_tags {
    <span class="name-tag" aria-hidden="true" style.left="{tag.x}px" style.top="{tag.y}px">
      {tag.name.label}
    </span>
  }
}
