// A colony of cramped crabs, in shells of these sizes.
fn cramped_in(homes: [Millimeters]) -> Colony {
  var colony = Colony()
  for home in homes {
    _ = colony.add_crab(home + worst_misfit, colony.add_shell(home))
  }

  colony
}

fn homes_of(colony: Colony) -> List<Millimeters> { colony.crabs.map(crab => crab.home.size) }

// Adds a shell, and lines every crab up beside it.
fn offer_to_all(edit colony: Colony, size: Millimeters) -> VacancyId {
  at = colony.add_shell(size)
  for id in 0..colony.crabs.size { expect colony.join(id, at) }
  at
}

test "one shell moves a whole line up, largest first, and the smallest shell is left over" {
  var colony = cramped_in([15, 25, 20])
  at = offer_to_all(edit colony, 30)
  expect [colony.swap(at), colony.swap(at), colony.swap(at)] == [some(1), some(2), some(0)]
  expect colony.swap(at) is none
  expect homes_of(colony) == [20, 30, 25]
  expect colony.vacancies.get(at)?.shell == Shell { id: 0, size: 15 }
}

test "nobody moves while the shell is too large for the front of the line" {
  var colony = cramped_in([15, 20])
  at = offer_to_all(edit colony, 28)
  expect colony.swap(at) is none
  expect homes_of(colony) == [15, 20]
}

test "a cascade stops at the gap that a crab has left" {
  var colony = cramped_in([15, 25, 20])
  at = offer_to_all(edit colony, 30)
  colony.leave(2)
  expect colony.swap(at) == 1
  expect colony.swap(at) is none
  expect colony.join(2, at)
  expect colony.swap(at) == 2
}

test "a crab can't stand in two lines" {
  var colony = cramped_in([15])
  _ = offer_to_all(edit colony, 30)
  expect not colony.join(0, colony.add_shell(40))
}

test "a crab grows until it's cramped, but not while it waits" {
  var colony = Colony()
  _ = colony.add_crab(20, colony.add_shell(20))
  _ = offer_to_all(edit colony, 40)
  colony.grow(0)
  expect colony.crabs[0].size == 20

  colony.leave(0)
  for _ in 0..10 { colony.grow(0) }
  expect colony.crabs[0].size == 24 and colony.crabs[0].is_cramped()
}

test "a shell that a crab is waiting beside is neither buried nor given to a newcomer" {
  var colony = cramped_in([15])
  at = offer_to_all(edit colony, 30)
  expect not colony.bury(at) and colony.add_crab(30, at) is none
  colony.leave(0)
  expect colony.bury(at) and colony.vacancies.is_empty()
}

type Few = Int where 0 <= it < 4
type Step = grow(Few) | join(Few, Few) | leave(Few) | swap(Few) | bury(Few)

test "a crab that thinks it's waiting is in that line, whatever has happened" (steps: List<Step>) {
  var colony = cramped_in([10, 14, 14, 18])
  vacancies = [16, 20, 22, 40].map(size => colony.add_shell(size))
  for step in steps {
    match step {
      :grow(id) => colony.grow(id)
      :join(id, at) => _ = colony.join(id, vacancies[at])
      :leave(id) => colony.leave(id)
      :swap(at) => _ = colony.swap(vacancies[at])
      :bury(at) => _ = colony.bury(vacancies[at])
    }

    for id, crab in colony.crabs {
      at = crab.waiting_at else continue
      vacancy = colony.vacancies.get(at) else panic("the crab is waiting for nothing")
      expect vacancy.line.waiters.has(Waiter { crab: id, size: crab.size })
    }
  }
}
