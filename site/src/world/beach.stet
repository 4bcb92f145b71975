// The crabs, and the shells that have been dropped among them.
import shading { Camera2d, Vec2, direction, sqrt }
import ../rules/colony { CrabId, Shell, only_crab_changed, only_moved_up, only_vacancy_changed }
import ../rules/fit { Millimeters }
import ./crowd { Crowd }
import ./gathering { Gathering, longest_line }
import ./gift { Dye, Gift, Giver }
import ./pet { Move, shy_reach }
import ./shore
import ./track { Plot, Track }

const most_empty_shells = 16
const most_threads = 20
const longest_step = 0.1
const shell_spacing = 100

// This many places reach two and a half meters from the aim.
const landing_tries = 630

// Turning by this much each time spreads places evenly around a point.
const golden_angle = 2.4

// Why a shell can't be handed to a crab.
pub type Refusal = not_adopted | not_cramped | no_room | too_large | too_small

// `gifts` has those whose threads still show, oldest first. `movers` is for `take_movers`.
pub type Beach {
  pub readonly crowd: Crowd,
  pub readonly gatherings: List<Gathering> = [],
  pub readonly gifts: List<Gift> = [],
  pub readonly gifts_given: Size = 0,
  pub readonly moves: Size = 0,
  pub readonly longest_chain: Size = 0,
  movers: List<CrabId> = [],
  pub readonly time: F64 = 0,
}
  // No empty shell is left without a gathering, which is what gives it a place on the sand.
  claim every id, _ in @crowd.colony.vacancies {
    any gathering in @gatherings { gathering.vacancy == id }
  }
  claim every method { follows(old self, self) }

// The beach may pass from one state to the other: crabs have only moved up, no shell has dropped
// out of the colony's books, and each new one is a gift.
pub spec fn follows(before: Beach, after: Beach) -> Bool {
  (was, now) = (before.crowd.colony, after.crowd.colony)
  only_moved_up(was.crabs, now.crabs)
    and now.added.size - was.added.size == after.gifts_given - before.gifts_given
    and (every shell in was.added { now.added.has(shell) })
    and (every shell in was.buried { now.buried.has(shell) })
}

// The crab lives in a shell of this size that wasn't on the beach before, and is in no line. That's
// one gift, one move and one line of its story, and no other crab or story has changed.
pub spec fn was_handed(before: Beach, after: Beach, id: CrabId, size: Millimeters) -> Bool {
  (was, now) = (before.crowd.colony, after.crowd.colony)
  (left, taken) = (was.crabs[id].home, now.crabs[id].home)
  gift = after.gifts.last()?.label() else return false
  move = Move { from: left.size, to: size, gift }
  (gift.id, gift.size, gift.giver) == (taken.id, size, Giver.player)
    and taken.size == size
    and now.added == was.added + [taken]
    and not was.added.has(taken)
    and now.buried == was.buried
    and now.crabs[id].waiting_at is none
    and only_crab_changed(was.crabs, now.crabs, id)
    and (after.gifts_given, after.moves) == (before.gifts_given + 1, before.moves + 1)
    and before.crowd.pets.has(id)
    and every other, pet in before.crowd.pets {
      after.crowd.pets.get(other)?.story
        == (if other == id { pet.story + [move] } else { pet.story })
    }
}

pub fn Beach.new(take crowd: Crowd) -> Beach {
  require crowd.colony.vacancies.is_empty()

  Beach { crowd }
}

// Drops a shell on the nearest sand. Its line will keep within `view` if it can. Returns false if
// there are too many empty shells already, or their lines leave no room for another.
pub fn Beach.drop(
  edit self,
  size: Millimeters,
  place: Vec2,
  view: Camera2d,
  giver: Giver = :player,
) -> Bool {
  track = @track_near(place, size, view) else return false
  @add_gift(size, giver, track.start, track)
  true
}

// Has a cramped adopted crab move into a new shell at once. Returns where its old one lies.
pub fn Beach.hand_over(edit self, id: CrabId, size: Millimeters, view: Camera2d) -> Vec2 {
  claim if fails { identical(self, old self) } else { was_handed(old self, self, id, size) }

  // Only a lack of room keeps a cramped adopted crab from a shell that's 1 to 7 mm larger.
  spec was = old @crowd.colony
  claim succeeds
    == ((old @crowd.pets).has(id)
      and was.crabs[id].size == was.crabs[id].home.size + 4
      and 1 <= size - was.crabs[id].home.size <= 7
      and (old self).track_beside(id, view) is not none)

  // The old shell carries the gift on, with its whole minute to come.
  claim if succeeds {
    @gatherings.last() is some(last)
      and last.idle == 0
      and @gifts.last()?.id == last.vacancy
      and @crowd.colony.vacancies.get(last.vacancy)?.shell == was.crabs[id].home
  }

  // The other empty shells stay.
  claim every at, empty in was.vacancies { @crowd.colony.vacancies.get(at)?.shell == empty.shell }

  if not @crowd.pets.has(id) { fail Refusal.not_adopted }
  crab = @crowd.colony.crabs[id]
  if not crab.is_cramped() { fail Refusal.not_cramped }
  track = @track_beside(id, view) else fail Refusal.no_room
  match fit.judge(crab.size, crab.home.size, size) {
    :too_large => fail Refusal.too_large
    :too_small => fail Refusal.too_small
    :better => {}
  }

  for edit gathering in @gatherings { gathering.excuse(id) }
  for edit earlier in @gifts { earlier.release(id) }
  @add_gift(size, :player, @crowd.walkers[id].at, track)
  newest = @gifts.size - 1
  @gatherings[@gatherings.size - 1].hand_over(edit @crowd, id, @gifts[newest].label())
  @count_move(newest, id, track.start)
  track.start
}

// Adds an empty shell, with its gathering on `track` and a thread that will start at `origin`.
fn Beach.add_gift(edit self, size: Millimeters, giver: Giver, origin: Vec2, track: Track) {
  spec was = old @crowd.colony
  claim @gifts.last() is some(gift)
    and (gift.size, gift.giver) == (size, giver)
    and @gatherings.last()?.vacancy == gift.id
    and not was.vacancies.has(gift.id)
    and only_vacancy_changed(was, @crowd.colony, gift.id)
    and @crowd.colony.vacancies.get(gift.id)?.shell == Shell { id: gift.id, size }
    and not was.added.has(Shell { id: gift.id, size })
    and @crowd.colony.added == was.added + [Shell { id: gift.id, size }]

  id = @crowd.add_shell(size)
  @gatherings.push(Gathering(id, track))
  @gifts.push(Gift(id, size, Dye.all[@gifts_given % Dye.all.size], giver, origin))
  @gifts_given += 1
}

// Records that a crab has taken the empty shell of the gift that has this rank in `gifts`.
fn Beach.count_move(edit self, rank: Size, mover: CrabId, left_at: Vec2) {
  @gifts[rank].tie(mover, @crowd.walkers[mover], left_at)
  @moves += 1
  @movers.push(mover)
  @longest_chain = max(@longest_chain, @gifts[rank].knots.size)
}

// Returns the crabs that have got a shell since the last call, whether they took it or were handed
// it.
pub fn Beach.take_movers(edit self) -> List<CrabId> { replace(edit @movers, []) }

// Where a crab could leave its shell, so that neither that nor its line is under the crab.
fn Beach.track_beside(self, id: CrabId, view: Camera2d) -> Track? {
  walker = @crowd.walkers[id]
  underfoot = Plot { at: walker.at, radius: walker.radius() }
  @track_near(walker.at, @crowd.colony.crabs[id].home.size, view, avoiding: [underfoot])
}

// Spirals out from the aim, to a place that's apart from the empty shells and has room for a line.
// It's none if there's no such place, or there are too many empty shells already.
fn Beach.track_near(
  self,
  aim: Vec2,
  size: Millimeters,
  view: Camera2d,
  avoiding: [Plot] = [],
) -> Track? {
  if @gatherings.size >= most_empty_shells { return none }

  berths = longest_line(size)
  taken = @gatherings.flat_map(gathering => gathering.track.plots()) + avoiding
  first = shore.nearest_sand(aim, shore.shell_room)
  for k in 0..landing_tries {
    // The places thin out with distance, so that a long search doesn't hold up the frame.
    offset = direction(F32(k) * golden_angle) * (sqrt(F32(k)) * shell_spacing / 2 + F32(k) * 2)
    at = shore.nearest_sand(first + offset, shore.shell_room)
    if @gatherings.any(other => (other.spot().at - at).length() < shell_spacing) { continue }
    if Track.plan(at, berths, taken, view) is some(track) { return track }
  }

  none
}

// Chases a crab out of its line. Returns false if it isn't in one.
pub fn Beach.shoo(edit self, id: CrabId) -> Bool {
  if @crowd.colony.crabs[id].waiting_at is none { return false }
  @crowd.send_away(id)
  true
}

pub fn Beach.adopt(edit self, id: CrabId) -> Bool { @crowd.adopt(id) }
pub fn Beach.let_go(edit self, id: CrabId) { @crowd.let_go(id) }

pub fn Beach.startle(edit self, at: Vec2, radius: F32) { @crowd.startle(at, radius) }

// It's none once the gift's last shell has been taken or buried.
pub fn Beach.gathering_for(self, gift: Gift) -> read Gathering? {
  @gatherings.first_where(gathering => gathering.vacancy == gift.id)
}

pub fn Beach.advance(edit self, seconds: F32) {
  steps = (seconds / longest_step).ceil().to_int_clamped()
  for _ in 0..steps { @step(seconds / F32(steps)) }
}

fn Beach.step(edit self, seconds: F32) {
  @time += seconds
  @crowd.step(seconds)
  for id in @crowd.pets.keys() { @house_hunt(id) }
  @step_gatherings(seconds)
  @step_gifts(seconds)
}

// Sends a strolling adopted crab to the nearest shell that's in its reach and open to it.
fn Beach.house_hunt(edit self, id: CrabId) {
  if @crowd.walkers[id].errand is not :strolling { return }

  var nearest: Size? = none, least: F32 = shy_reach
  for rank, gathering in @gatherings {
    distance = (gathering.spot().at - @crowd.walkers[id].at).length()
    if distance <= least and gathering.is_open_to(@crowd, id) {
      (nearest, least) = (rank, distance)
    }
  }

  if nearest is some(rank) { @gatherings[rank].invite(edit @crowd, id) }
}

fn Beach.step_gatherings(edit self, seconds: F32) {
  for k in 0..@gatherings.size {
    edit gathering = @gatherings[k]
    rank = @gifts.find_where(gift => gift.id == gathering.vacancy)
      else panic("a gift outlasts its gathering")
    gathering.clear_space(edit @crowd, seconds)
    mover = gathering.step(edit @crowd, @gifts[rank].label(), seconds) else continue
    @count_move(rank, mover, gathering.spot().at)
  }

  @gatherings.retain(gathering => @crowd.colony.vacancies.has(gathering.vacancy))
}

fn Beach.step_gifts(edit self, seconds: F32) {
  surplus = @gifts.size - most_threads
  for rank, edit gift in @gifts {
    if rank < surplus { gift.fade_early() }
    gift.step(@crowd.walkers, @crowd.colony.vacancies.has(gift.id), seconds)
  }

  @gifts.retain(gift => gift.strength() > 0)
}
