// What the page says about the crab under the pointer.
import ../rules/colony { Colony, Crab, CrabId }

pub table Press | verb: Str {
  click         | "Click"
  tap           | "Tap"
}

pub fn describe(colony: Colony, id: CrabId, press: Press) -> Text {
  crab = colony.crabs[id]
  state = place_in_line(colony, id, press) else comfort(crab)
  "{crab.size} mm crab in a shell of {crab.home.size} mm: {state}"
}

fn comfort(crab: Crab) -> Text {
  if crab.is_cramped() { return "cramped, and house hunting" }
  if crab.size > crab.home.size { "getting snug" } else { "comfortable" }
}

fn place_in_line(colony: Colony, id: CrabId, press: Press) -> Text? {
  vacancy = try colony.vacancies.get(try colony.crabs[id].waiting_at)
  place = try vacancy.line.waiters.find_where(waiter => waiter.crab == id)
  "number {place + 1} in line. {press.verb} to shoo it"
}
