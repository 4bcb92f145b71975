// What goes on around one empty shell: crabs come, inspect it, line up behind it, and move up.
import ../rules/colony {
  Colony, CrabId, Shell, VacancyId, only_crab_changed, only_moved_up, same_shells,
}
import ../rules/fit { Millimeters, worst_misfit }
import ./crowd { Crowd }
import ./gift { Label }
import ./pet { Move }
import ./scent { Scent, Suitor, are_rivals, least_gain }
import ./track { Berth, Spot, Track }
import ./walker { leap_seconds, radius_of }

pub const fall_seconds = 0.5
const call_seconds = 0.3
const inspection_seconds = 0.8

// Crabs that could take the shell are wary, and hold back for up to this long while a line forms.
const wary_seconds = 12

// Once those have had their chance, an ordinary crab gives up after this much longer, on average.
const patience_seconds = 150

// A shell that nobody has taken for this long starts to sink, and is gone a little later.
const unwanted_seconds = 60
const sinking_seconds = 3

data Visitor { crab: CrabId, inspected_for: F32 = 0 }

// The empty shell lies `along` its track, and `idle` is how long it has been there. That's negative
// while it's still falling.
pub type Gathering {
  pub readonly vacancy: VacancyId,
  pub readonly track: Track,
  pub readonly idle: F32 = -fall_seconds,
  along: F32 = 0,
  is_rushing: Bool = false,
  until_call: F32 = 0,
  visitors: List<Visitor> = [],
}
  // Only a step brings the burial nearer.
  claim every method except [step] { identical(@idle, old @idle) or @idle == 0 }
  claim every method { @vacancy == old @vacancy }

pub fn Gathering.new(vacancy: VacancyId, track: Track) -> Gathering {
  claim result.vacancy == vacancy and result.idle <= 0

  Gathering { vacancy, track }
}

// Has a crab move straight into a gift that nobody is waiting for. The gathering is then around the
// shell that it leaves, which is on the sand already.
pub fn Gathering.hand_over(edit self, edit crowd: Crowd, id: CrabId, gift: Label) {
  proved require gift.id == @vacancy
  proved require id < crowd.colony.crabs.size and crowd.colony.crabs[id].is_cramped()
  proved require crowd.colony.vacancies.get(gift.id) is some(offer)
    and offer.line.waiters.is_empty()
  claim @idle == 0

  // This crab's shell and the gift change places, and no other does.
  spec was = old crowd.colony
  claim same_shells(was, crowd.colony) and only_moved_up(was.crabs, crowd.colony.crabs)
  claim only_crab_changed(was.crabs, crowd.colony.crabs, id)
    and crowd.colony.crabs[id].waiting_at is none
  claim was.vacancies.get(gift.id)?.shell == crowd.colony.crabs[id].home
  claim every at: VacancyId {
    crowd.colony.vacancies.get(at)?.shell
      == (if at == gift.id { was.crabs[id].home } else { was.vacancies.get(at)?.shell })
  }

  claim every other, pet in old crowd.pets {
    move = Move { from: was.crabs[id].home.size, to: crowd.colony.crabs[id].home.size, gift }
    crowd.pets.get(other)?.story == (if other == id { pet.story + [move] } else { pet.story })
  }

  // Only the front of a line can swap, so for an instant the crab is a line of one.
  crowd.send_away(id)
  _ = crowd.join(id, gift.id)

  // No other crab is in that line, so no other can be the one that moves.
  prove every other, crab in crowd.colony.crabs { other == id or crab.waiting_at != gift.id }
  prove every other: CrabId { other == id or crowd.colony.next_mover(gift.id) != other }
  _ = crowd.swap(gift) else panic("the shell fits the crab better")
  crowd.walkers[id].start_parade(edit crowd.dice)
  @idle = 0
}

pub fn Gathering.spot(self) -> Spot { @track.spot(@along) }

pub fn Gathering.shell(self, crowd: Crowd) -> Shell { crowd.vacancy(@vacancy).shell }

// How far the shell has sunk into the sand, from 0 to 1.
pub fn Gathering.sunk(self) -> F32 { ((@idle - unwanted_seconds) / sinking_seconds).clamp(0, 1) }

// A crab in the line, and how far along the track it should stand.
pub data Place { crab: CrabId, along: F32 }

// Each crab stands just near enough to hold the shell ahead.
fn gap_behind(ahead: Int, size: Int) -> F32 { F32(ahead) * 0.85 + F32(size) * 0.8 }

// The berths of a shell, and of every size of crab that could have hope of it. A shorter line fits
// in the same strip of sand, since each crab that's missing only brings smaller ones forward.
pub fn longest_line(shell: Millimeters) -> List<Berth> {
  var berths: List<Berth> = [Berth { along: 0, radius: radius_of(F32(shell)) }]
  var along: F32 = 0, ahead: Int = shell, home = shell - least_gain
  while home >= 1 {
    size = home + worst_misfit
    along += gap_behind(ahead, size)
    berths.push(Berth { along, radius: radius_of(F32(size)) })
    (ahead, home) = (size, home - least_gain)
  }

  berths
}

pub fn Gathering.places(self, crowd: Crowd) -> List<Place> {
  var places = List<Place>(), along = @along, ahead = @shell(crowd).size
  for waiter in crowd.vacancy(@vacancy).line.waiters {
    along += gap_behind(ahead, waiter.size)
    ahead = waiter.size
    places.push(Place { crab: waiter.crab, along })
  }

  places
}

// Returns the crab that has just taken the shell, if any. The gathering is over when the colony no
// longer has its vacancy, which is when a hatchling takes the shell or the sand buries it.
pub fn Gathering.step(edit self, edit crowd: Crowd, gift: Label, seconds: F32) -> CrabId? {
  proved require gift.id == @vacancy
  spec was = old crowd.colony
  claim only_moved_up(was.crabs, crowd.colony.crabs) and crowd.colony.added == was.added

  // It buries no shell but its own, and that only after a minute.
  claim crowd.colony.buried == was.buried
    or (old @idle + seconds > 60
      and was.vacancies.get(@vacancy) is some(sunk)
      and crowd.colony.buried == was.buried + [sunk.shell])

  // The minute passes at the pace of the clock, and starts over for each shell that's left empty.
  claim if crowd.colony.vacancies.get(@vacancy) is some(now) {
    is_same = was.vacancies.get(@vacancy)?.shell == now.shell
    if is_same { identical(@idle, old @idle + seconds) } else { @idle == 0 }
  }

  claim every id, _ in crowd.colony.vacancies { was.vacancies.has(id) }

  // A move here is never put down to another gift.
  claim before Crowd.swap(gift: credited) { credited == gift }

  if -seconds <= @idle < 0 { crowd.startle(@spot().at, F32(@shell(crowd).size) * 5) }
  @idle += seconds
  if @idle < 0 { return none }
  if @idle > unwanted_seconds {
    @sink(edit crowd)
    return none
  }

  @until_call -= seconds
  if @until_call <= 0 and not @is_rushing { @call(edit crowd) }
  @receive_visitors(edit crowd, seconds)
  @keep_line(edit crowd, seconds)
  if @idle < leap_seconds { return none }

  if crowd.colony.next_mover(@vacancy) is none {
    @is_rushing = false
  } else if @is_ready(crowd) {
    return @move_up(edit crowd, gift)
  }

  if @visitors.is_empty() { crowd.hatch(@vacancy, @spot()) } else { none }
}

// No shell has come or gone, and the same ones are empty.
spec fn shells_stay(before: Colony, after: Colony) -> Bool {
  same_shells(before, after) and only_moved_up(before.crabs, after.crabs) and every id: VacancyId {
    after.vacancies.get(id)?.shell == before.vacancies.get(id)?.shell
  }
}

// A rush waits a while for stragglers before it begins, but not once it has.
fn Gathering.is_ready(self, crowd: Crowd) -> Bool {
  front = @places(crowd).first() else return false
  if @is_rushing or @idle > wary_seconds * 2 { return @is_filled(front, crowd) }
  @visitors.is_empty() and @places(crowd).all(place => @is_filled(place, crowd))
}

fn Gathering.is_filled(self, place: Place, crowd: Crowd) -> Bool {
  (crowd.walkers[place.crab].at - @track.spot(place.along).at).length() < 3
}

// The two shells stay where they lie while the crab leaps from one to the other, so the vacancy
// travels down the line.
fn Gathering.move_up(edit self, edit crowd: Crowd, gift: Label) -> CrabId {
  front = @places(crowd)[0]
  mover = crowd.swap(gift) else panic("the front crab is big enough")
  crowd.walkers[mover].leap_to(@spot())
  (@along, @idle, @is_rushing) = (front.along, 0, true)
  mover
}

fn Gathering.sink(edit self, edit crowd: Crowd) {
  spec was = old crowd.colony
  claim crowd.colony.buried == was.buried
    or (was.vacancies.get(@vacancy) is some(sunk)
      and crowd.colony.buried == was.buried + [sunk.shell])
  claim every id, left in crowd.colony.vacancies { was.vacancies.get(id)?.shell == left.shell }

  for place in @places(crowd) { crowd.send_away(place.crab) }
  for visitor in replace(edit @visitors, []) { crowd.send_away(visitor.crab) }
  if @sunk() == 1 { _ = crowd.bury(@vacancy) }
}

fn Gathering.waiting(self, crowd: Crowd) -> List<Suitor> {
  crowd.vacancy(@vacancy).line.waiters.map(waiter => Suitor.of(crowd, waiter.crab))
}

// Draws one more crab, if the scent has reached one.
fn Gathering.call(edit self, edit crowd: Crowd) {
  @until_call = call_seconds
  scent = Scent {
    shell: @shell(crowd),
    at: @spot().at,
    reach: 600 + @idle * 110,
    rivals: @waiting(crowd) + @visitors.map(visitor => Suitor.of(crowd, visitor.crab)),
  }

  var drawn = scent.nearest(crowd, :too_large)
  if drawn is none and (@visitors.size <= 1 or @idle > wary_seconds) {
    drawn = scent.nearest(crowd, :better)
  }

  if drawn is some(crab) { @invite(edit crowd, crab) }
}

// Whether the shell is lying on the sand, with no rush under way, and this crab could get a place
// in its line as that stands.
pub fn Gathering.is_open_to(self, crowd: Crowd, id: CrabId) -> Bool {
  0 <= @idle <= unwanted_seconds
    and not @is_rushing
    and Suitor.of(crowd, id).has_hope(@shell(crowd), @waiting(crowd))
}

// Has a strolling crab come and inspect the shell.
pub fn Gathering.invite(edit self, edit crowd: Crowd, crab: CrabId) {
  crowd.walkers[crab].errand = :called
  @visitors.push(Visitor { crab })
}

// Stops steering a crab that was on its way, and stops waiting for it.
pub fn Gathering.excuse(edit self, crab: CrabId) {
  @visitors.retain(visitor => visitor.crab != crab)
}

fn Gathering.receive_visitors(edit self, edit crowd: Crowd, seconds: F32) {
  claim shells_stay(old crowd.colony, crowd.colony)

  (at, size) = (@spot().at, F32(@shell(crowd).size))
  for edit visitor in @visitors {
    if crowd.walkers[visitor.crab].inspect(at, size, seconds) { visitor.inspected_for += seconds }
  }

  done = @visitors.find_where(visitor => visitor.inspected_for > inspection_seconds) else return
  id = @visitors.remove(done).crab
  stays = Suitor.of(crowd, id).has_hope(@shell(crowd), @waiting(crowd))
  if stays { @oust_rivals(edit crowd, crowd.colony.crabs[id].size) }
  if not (stays and crowd.join(id, @vacancy)) { crowd.send_away(id) }
}

// Makes way for a newcomer of this size, which may have beaten a rival on each side.
fn Gathering.oust_rivals(self, edit crowd: Crowd, size: Millimeters) {
  beaten = crowd.vacancy(@vacancy).line.waiters.filter(waiter => are_rivals(waiter.size, size))
  for rival in beaten { crowd.send_away(rival.crab) }
}

fn Gathering.keep_line(self, edit crowd: Crowd, seconds: F32) {
  claim shells_stay(old crowd.colony, crowd.colony)

  is_dragging_on = @idle > wary_seconds and crowd.colony.next_mover(@vacancy) is none
  for place in @places(crowd) {
    crowd.walkers[place.crab].stand_at(@track.spot(place.along), seconds)
    is_tired = is_dragging_on and crowd.dice.chance(seconds / patience_seconds)
    if is_tired and not crowd.pets.has(place.crab) { crowd.send_away(place.crab) }
  }
}

// Passers-by leave a strip of bare sand around the shell and its line.
pub fn Gathering.clear_space(self, edit crowd: Crowd, seconds: F32) {
  crowd.make_room(@spot().at, F32(@shell(crowd).size) + 55, seconds)
  for place in @places(crowd) {
    crowd.make_room(@track.spot(place.along).at, crowd.walkers[place.crab].size + 45, seconds)
  }
}
