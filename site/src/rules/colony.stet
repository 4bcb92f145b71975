// Who lives in which shell, and who is waiting for which. Other modules can only change a Colony
// through these methods, so its rules hold whatever they do.
import ./fit { Millimeters, Verdict, largest_size, misfit, worst_misfit }
import ./line { Line, Waiter }

// A crab's position in the colony's list, which never changes.
pub type CrabId = Size

// A vacancy keeps its id as it passes from shell to shell. That's the id of its first shell.
pub type VacancyId = Int

pub data Shell { id: Int, size: Millimeters }
pub data Crab { size: Millimeters, home: Shell, waiting_at: VacancyId? = none }

// An empty shell, and the crabs that are waiting beside it.
pub data Vacancy { shell: Shell, line: Line }

// A cramped crab has grown as far as its shell allows.
pub fn Crab.is_cramped(self) -> Bool { @size - @home.size >= worst_misfit }

pub fn Crab.judge(self, offer: Shell) -> Verdict { fit.judge(@size, @home.size, offer.size) }

// `added` and `buried` are the books that the claims keep of the shells. They're never stored.
pub type Colony {
  pub readonly crabs: List<Crab> = [],
  pub readonly vacancies: Map<VacancyId, Vacancy> = Map(),
  pub readonly added: ProofOnly<List<Shell>> = proof_only([]),
  pub readonly buried: ProofOnly<List<Shell>> = proof_only([]),
  next_shell: Int = 0,
}
  // The colony has every shell that was ever added and hasn't been buried, and no others.
  claim every shell: Shell {
    has_shell(self, shell) == (@added.has(shell) and not @buried.has(shell))
  }
  // No shell holds two crabs, and an empty shell holds none and lies in just one place.
  claim every a, one in @crabs {
    every b, other in @crabs { a == b or one.home.id != other.home.id }
  }
  claim every _, vacancy in @vacancies {
    every crab in @crabs { crab.home.id != vacancy.shell.id }
  }
  claim every a, one in @vacancies {
    every b, other in @vacancies { a == b or one.shell.id != other.shell.id }
  }
  // No crab's shell is ever far too tight or far too heavy.
  claim every crab in @crabs { misfit(crab.size, crab.home.size) <= 4 }
  // A line has the true size of each of its crabs, and none of them is in another line.
  claim every id, vacancy in @vacancies {
    every waiter in vacancy.line.waiters {
      waiter.crab < @crabs.size
        and @crabs[waiter.crab].size == waiter.size
        and @crabs[waiter.crab].waiting_at == id
    }
  }
  // A crab that's marked as waiting stands in that line.
  claim every id, crab in @crabs {
    if crab.waiting_at is some(at) {
      @vacancies.get(at) is some(vacancy)
        and vacancy.line.waiters.has(Waiter { crab: id, size: crab.size })
    }
  }
  claim every crab in @crabs { crab.home.id < @next_shell }
  claim every shell in @buried { shell.id < @next_shell }
  claim every id, vacancy in @vacancies { id < @next_shell and vacancy.shell.id < @next_shell }
  claim every method except [add_shell, bury] { same_shells(old self, self) }
  claim every method except [swap] { nobody_moved(old @crabs, @crabs) }

// Whether the shell is anywhere in the colony, on a crab's back or empty.
spec fn has_shell(colony: Colony, shell: Shell) -> Bool {
  (any crab in colony.crabs { crab.home == shell })
    or (any _, vacancy in colony.vacancies { vacancy.shell == shell })
}

// No shell has come or gone.
pub spec fn same_shells(before: Colony, after: Colony) -> Bool {
  after.added == before.added and after.buried == before.buried
}

spec fn waiters_at(colony: Colony, at: VacancyId) -> [Waiter] {
  if colony.vacancies.get(at) is some(vacancy) { vacancy.line.waiters } else { [] }
}

pub spec fn nobody_moved(before: [Crab], after: [Crab]) -> Bool {
  after.size >= before.size and every id, crab in before { after[id].home == crab.home }
}

// No crab has gone or shrunk. Each has the shell that it had, or a larger one that fits it better
// than that would. This holds across any number of changes if it holds for each.
pub spec fn only_moved_up(before: [Crab], after: [Crab]) -> Bool {
  after.size >= before.size and every id, was in before {
    now = after[id]
    is_better = misfit(now.size, now.home.size) < misfit(now.size, was.home.size)
    now.size >= was.size and (now.home == was.home or (now.home.size > was.home.size and is_better))
  }
}

// Every other empty shell is as it was, and so is its line.
pub spec fn only_vacancy_changed(before: Colony, after: Colony, at: VacancyId) -> Bool {
  every other: VacancyId {
    other == at or after.vacancies.get(other) == before.vacancies.get(other)
  }
}

pub spec fn only_crab_changed(before: [Crab], after: [Crab], id: CrabId) -> Bool {
  after.size == before.size and every other, crab in before { other == id or after[other] == crab }
}

// In any colony, each line runs from its largest crab to its smallest.
pub proof fn lines_are_ordered(colony: Colony) {
  claim every _, vacancy in colony.vacancies {
    waiters = vacancy.line.waiters
    every place in 1..waiters.size {
      colony.crabs[waiters[place - 1].crab].size > colony.crabs[waiters[place].crab].size
    }
  }
}

pub fn Colony.new() -> Colony { Colony {} }

// Adds an empty shell.
pub fn Colony.add_shell(edit self, size: Millimeters) -> VacancyId {
  claim @vacancies.get(result)?.shell == Shell { id: result, size }
  claim waiters_at(self, result).is_empty() and not (old @vacancies).has(result)
  claim @crabs == old @crabs and only_vacancy_changed(old self, self, result)
  claim @added == old @added + [Shell { id: result, size }] and @buried == old @buried

  id = @next_shell
  @next_shell += 1
  @vacancies[id] = Vacancy { shell: Shell { id, size }, line: Line() }
  @added = proof_only(@added + [Shell { id, size }])
  id
}

// Gives an empty shell to a new crab, unless it doesn't fit or others are waiting beside it.
pub fn Colony.add_crab(edit self, size: Millimeters, at: VacancyId) -> CrabId? {
  claim every shell: Shell { has_shell(self, shell) == has_shell(old self, shell) }
  claim (result is not none)
    == ((old @vacancies).get(at) is some(offer)
      and offer.line.waiters.is_empty()
      and size - 4 <= offer.shell.size <= size + 4)

  // The new crab has that shell, and nothing else changes.
  claim if result is some(id) {
    id == old @crabs.size
      and (old @vacancies).get(at) is some(taken)
      and @crabs == old @crabs + [Crab { size, home: taken.shell }]
      and not @vacancies.has(at)
      and only_vacancy_changed(old self, self, at)
  } else {
    identical(self, old self)
  }

  vacancy = try @vacancies.get(at)
  if misfit(size, vacancy.shell.size) > worst_misfit { return none }
  if not vacancy.line.waiters.is_empty() { return none }
  @crabs.push(Crab { size, home: vacancy.shell })
  _ = @vacancies.swap_remove(at)
  @crabs.size - 1
}

// Removes an empty shell, unless a crab is waiting beside it. Nothing else takes a shell away.
pub fn Colony.bury(edit self, at: VacancyId) -> Bool {
  claim result == ((old @vacancies).has(at) and waiters_at(old self, at).is_empty())
  claim if result { not @vacancies.has(at) } else { identical(self, old self) }
  claim @crabs == old @crabs and only_vacancy_changed(old self, self, at)
  claim @added == old @added
  claim if result and (old @vacancies).get(at) is some(sunk) {
    @buried == old @buried + [sunk.shell]
  }

  vacancy = @vacancies.get(at) else return false
  if not vacancy.line.waiters.is_empty() { return false }
  @buried = proof_only(@buried + [vacancy.shell])
  _ = @vacancies.swap_remove(at)
  true
}

// Adds a millimeter to a crab that has room. One that's in a line doesn't grow, or it could
// overtake the crab ahead.
pub fn Colony.grow(edit self, id: CrabId) {
  require id < @crabs.size
  claim identical(@vacancies, old @vacancies)
  claim only_crab_changed(old @crabs, @crabs, id)

  spec before = old @crabs[id]
  spec has_room = before.size < min(before.home.size + 4, largest_size)
  claim @crabs[id].size
    == before.size + (if has_room and before.waiting_at is none { 1 } else { 0 })

  edit crab = @crabs[id]
  if crab.is_cramped() or crab.size == largest_size or crab.waiting_at is not none { return }
  crab.size += 1
}

// Puts a crab in a line. Returns false if it's in one already, or if its place is taken.
pub fn Colony.join(edit self, id: CrabId, at: VacancyId) -> Bool {
  require id < @crabs.size
  claim every other, vacancy in old @vacancies { @vacancies.get(other)?.shell == vacancy.shell }
  claim result
    == (old @crabs[id].waiting_at is none
      and (old @vacancies).get(at) is some(before)
      and every waiter in before.line.waiters { waiter.size != @crabs[id].size })
  claim if result {
    waiters_at(self, at).has(Waiter { crab: id, size: @crabs[id].size })
      and @crabs[id] == Crab { ..old @crabs[id], waiting_at: at }
  } else {
    identical(self, old self)
  }

  // Nobody loses a place to the newcomer, and nobody else gains one.
  claim every waiter in waiters_at(old self, at) { waiters_at(self, at).has(waiter) }
  claim only_crab_changed(old @crabs, @crabs, id) and only_vacancy_changed(old self, self, at)

  edit crab = @crabs[id]
  edit vacancy = @vacancies.get(at) else return false
  if crab.waiting_at is not none { return false }
  if not vacancy.line.join(Waiter { crab: id, size: crab.size }) { return false }
  crab.waiting_at = at
  true
}

// Takes a crab out of its line, if it's in one.
pub fn Colony.leave(edit self, id: CrabId) {
  require id < @crabs.size
  claim @crabs[id].waiting_at is none
  claim every other, vacancy in old @vacancies { @vacancies.get(other)?.shell == vacancy.shell }

  // Everyone else keeps their order, in that line and in the others.
  claim if old @crabs[id].waiting_at is some(left) {
    waiters_at(self, left) == waiters_at(old self, left).filter(waiter => waiter.crab != id)
      and only_vacancy_changed(old self, self, left)
  } else {
    identical(self, old self)
  }

  claim only_crab_changed(old @crabs, @crabs, id) and @crabs[id].size == old @crabs[id].size

  at = @crabs[id].waiting_at else return
  if edit @vacancies.get(at) is some(vacancy) { vacancy.line.leave(id) }
  @crabs[id].waiting_at = none
}

// The crab at the front of a line, if the empty shell would fit it better than its own.
pub fn Colony.next_mover(self, at: VacancyId) -> CrabId? {
  claim every id: CrabId {
    (result == id)
      == (@vacancies.get(at) is some(vacancy)
        and vacancy.line.waiters.first()?.crab == id
        and misfit(@crabs[id].size, vacancy.shell.size)
          < misfit(@crabs[id].size, @crabs[id].home.size))
  }

  vacancy = try @vacancies.get(at)
  first = try vacancy.line.waiters.first()
  if @crabs[first.crab].judge(vacancy.shell) == :better { first.crab } else { none }
}

// Has the next mover swap its shell for the empty one, and returns it. The rest of the line is then
// waiting beside the shell that it left.
pub fn Colony.swap(edit self, at: VacancyId) -> CrabId? {
  claim result == old @next_mover(at)
  claim if result is none { identical(self, old self) }

  // No shell vanishes, and none appears.
  claim every shell: Shell { has_shell(self, shell) == has_shell(old self, shell) }

  // The two shells change places, and the rest of the line stays.
  claim if result is some(id) {
    (old @vacancies).get(at)?.shell == @crabs[id].home
      and @vacancies.get(at)?.shell == (old @crabs)[id].home
      and waiters_at(self, at) == waiters_at(old self, at).filter(waiter => waiter.crab != id)
  }

  // The other lines aren't touched.
  claim only_vacancy_changed(old self, self, at)

  // The mover ends up with a better fit, and no other crab is touched.
  claim @crabs.size == old @crabs.size
  claim every id, before in old @crabs {
    if result == id {
      @crabs[id].size == before.size
        and @crabs[id].waiting_at is none
        and misfit(before.size, @crabs[id].home.size) < misfit(before.size, before.home.size)
    } else {
      @crabs[id] == before
    }
  }

  mover = try @next_mover(at)
  edit vacancy = @vacancies.get(at) else panic("a mover has a vacancy")
  edit crab = @crabs[mover]
  vacancy.line.leave(mover)
  crab.waiting_at = none
  (crab.home, vacancy.shell) = (vacancy.shell, crab.home)
  mover
}
