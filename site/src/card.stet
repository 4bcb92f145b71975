// What the page says about an adopted crab.
import ./rules/colony { Crab, CrabId }
import ./rules/fit
import ./tray { Choice }
import ./world/caption
import ./world/crowd { Crowd }
import ./world/gift { Dye }
import ./world/pet { Move, Name, Pet }
import ./world/scent { least_gain }

const full_grown_shell = 58

pub data StoryLine { dye: Dye, text: Text }

// `offer` is the shell that Give hands over. `remark` has the shell to try, or says that the crab
// is fully grown.
pub data Card {
  key crab: CrabId,
  name: Name,
  is_cramped: Bool,
  caption: Text,
  offer: Choice?,
  remark: Text?,
  story: List<StoryLine>,
}

// They're in the order of their names.
pub fn all_on(crowd: Crowd) -> List<Card> {
  claim every id, _ in crowd.pets {
    any card in result { card.crab == id }
  }

  // A card offers just the size that `Beach.hand_over` would accept for its crab, if there is one.
  claim every card in result {
    crab = crowd.colony.crabs[card.crab]
    every choice: Choice {
      (card.offer == choice)
        == (crab.size == crab.home.size + 4 and 1 <= choice.size - crab.home.size <= 7)
    }
  }

  cards = crowd.pets.map((id, pet) => Card {
    crab: id,
    name: pet.name,
    is_cramped: crowd.colony.crabs[id].is_cramped(),
    caption: caption.describe(crowd, id, none),
    offer: offer_for(crowd.colony.crabs[id]),
    remark: remark_on(crowd.colony.crabs[id], pet),
    story: pet.story.map(line_for),
  })

  cards.sorted_by(card => Int(card.name))
}

fn offer_for(crab: Crab) -> Choice? {
  if not crab.is_cramped() { return none }
  Choice.all.first_where(choice => fit.judge(crab.size, crab.home.size, choice.size) == :better)
}

fn remark_on(crab: Crab, pet: Pet) -> Text? {
  if crab.home.size >= full_grown_shell {
    return "Fully grown after {pet.story.size.with_noun("move", "moves")}"
  }

  if not crab.is_cramped() or crab.waiting_at is not none { return none }
  choice = try Choice.all.first_where(choice => choice.size - crab.home.size >= least_gain)
  "Try {choice.label}"
}

fn line_for(move: Move) -> StoryLine {
  gift = "{move.gift.giver.whose.lower_ascii()} {move.gift.size} mm shell"
  StoryLine { dye: move.gift.dye, text: "{move.from} to {move.to} mm, by {gift}" }
}
