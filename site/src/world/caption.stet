// What the page says about the crab under the pointer.
import ../rules/colony { Colony, Crab, CrabId }
import ./crowd { Crowd }

pub table Verb | word: Str {
  click        | "Click"
  tap          | "Tap"
}

// `verb` is what would shoo a waiting crab, or none to leave out that hint.
pub fn describe(crowd: Crowd, id: CrabId, verb: Verb?) -> Text {
  crab = crowd.colony.crabs[id]
  name = if crowd.pets.get(id) is some(pet) { "{pet.name.label}, " } else { "" }
  state = place_in_line(crowd.colony, id, verb) else comfort(crab)
  "{name}{crab.size} mm crab in a shell of {crab.home.size} mm: {state}"
}

fn comfort(crab: Crab) -> Text {
  if crab.is_cramped() { return "cramped, and house hunting" }
  if crab.size > crab.home.size { "getting snug" } else { "comfortable" }
}

fn place_in_line(colony: Colony, id: CrabId, verb: Verb?) -> Text? {
  vacancy = try colony.vacancies.get(try colony.crabs[id].waiting_at)
  place = try vacancy.line.waiters.find_where(waiter => waiter.crab == id)
  hint = if verb is some(way) { ". {way.word} to shoo it" } else { "" }
  "number {place + 1} in line{hint}"
}
