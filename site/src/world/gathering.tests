// Most of these read the lines off the sand, as a player does, and not from the colony's list.
import shading { Camera2d, Vec2, direction, vec2 }
import ./beach { Beach }
import ./helpers { add_cramped, drop_among, open_sand, whole_beach }
import ./shore

// An empty shell, or a crab that's standing still.
data Figure { at: Vec2, size: F32 }

// `astray_for` is how long each waiting crab has been away from its place.
data Onlooker { astray_for: Map<CrabId, F32> = Map(), longest_line: Int = 0, most_lines: Int = 0 }

// Watches until the last empty shell is gone, or the time is up.
fn Onlooker.watch(edit self, edit beach: Beach, tenths: Int) {
  for _ in 0..tenths {
    if beach.gatherings.is_empty() { return }
    beach.advance(0.1)
    @look(beach)
  }
}

fn Onlooker.look(edit self, beach: Beach) {
  var figures = List<Figure>(), astray_for = Map<CrabId, F32>(), lines = 0
  for gathering in beach.gatherings {
    var line = List<Figure>()
    places = gathering.places(beach.crowd)
    for place in places {
      walker = beach.crowd.walkers[place.crab]
      if (walker.at - gathering.track.spot(place.along).at).length() < 3 {
        line.push(Figure { at: walker.at, size: walker.size })
      } else {
        astray_for[place.crab] = (@astray_for.get(place.crab) else 0) + 0.1
      }
    }

    if line.size == places.size {
      expect_descending(gathering.spot().at, line)
      @longest_line = max(@longest_line, line.size)
    }

    if not line.is_empty() { lines += 1 }
    figures.extend(line)
    figures.push(Figure { at: gathering.spot().at, size: F32(gathering.shell(beach.crowd).size) })
  }

  expect_apart(figures)

  // The smallest crab takes eight seconds to walk down the longest line, which may grow meanwhile.
  expect astray_for.all((_, seconds) => seconds < 15)
  (@astray_for, @most_lines) = (astray_for, max(@most_lines, lines))
}

// Going from the shell to the nearest crab, and on to the nearest one again, each is smaller.
fn expect_descending(shell_at: Vec2, take unread: List<Figure>) {
  var last = Figure { at: shell_at, size: 1000 }
  while unread.min_by(figure => (figure.at - last.at).length().to_int_clamped()) is some(next) {
    expect next.size < last.size
    last = next
    unread.retain(figure => figure != last)
  }
}

fn expect_apart(figures: [Figure]) {
  for rank, one in figures {
    expect shore.is_on_sand(one.at)
    for other in figures[..rank] {
      expect (one.at - other.at).length() > (one.size + other.size) / 2
    }
  }
}

// A window's worth of the beach. A line tries to stay in it, which may press it against the shore.
fn view_around(at: Vec2) -> Camera2d {
  size = vec2(1400, 800)
  corner = at - size / 2
  top_left = vec2(corner.x.clamp(0, shore.width - size.x), corner.y.clamp(0, shore.height - size.y))
  Camera2d { top_left, size }
}

// Drops a shell among a crab of every size that could wait for it, and watches them move up.
// Returns whether they all lined up first, since a rush can start before the last is called.
fn watch_full_line(size: Millimeters, aim: Vec2, view: Camera2d) -> Bool {
  var crowd = Crowd(1)
  for home in 9 + size % 3..size by 3 {
    at = shore.nearest_sand(shore.nearest_sand(aim, 32) + direction(F32(home)) * 200, 32)
    _ = add_cramped(edit crowd, home + 4, at)
  }

  crabs = crowd.walkers.size
  var beach = Beach(crowd), onlooker = Onlooker {}
  expect beach.drop(size, aim, view)
  onlooker.watch(edit beach, 600)
  expect beach.gatherings.is_empty() and beach.moves > 0

  // The front crab leaps in the very step that completes the line, so it may never be seen there.
  onlooker.longest_line >= crabs - 1 and beach.moves == crabs + 1
}

const corners = [vec2(0, 0), vec2(4800, 0), vec2(0, 2900), vec2(4800, 2900)]

test "a full line stands in order in a corner" {
  aim = each(corners)
  expect watch_full_line(each(20, 30, 40, 50, 60), aim, view_around(aim))
}

test "a full line stands in order anywhere along the sea" {
  set_time_limit(4m)
  aim = vec2(F32(each(0..48)) * 100, each(0, 600))
  expect watch_full_line(each(50, 60), aim, view_around(aim))
}

test "a full line stands in order on any side of a rock" {
  set_time_limit(4m)
  rock = each(shore.rocks)
  aim = rock.at + direction(F32(each(0..6))) * rock.radius
  expect watch_full_line(each(50, 60), aim, view_around(aim))
}

type GiftSize = Int where 20 <= it <= 60

test "a full line stands in order wherever it is, at any zoom" (
  size: GiftSize,
  x: u8,
  y: u8,
  zoom: u8,
) {
  set_time_limit(4m)
  aim = vec2(F32(x) * 19, F32(y) * 11.4)
  shown = vec2(100, 200) + vec2(18, 10) * F32(zoom)
  _ = watch_full_line(size, aim, Camera2d { top_left: aim - shown / 2, size: shown })
}

// The real beach is dense enough to give every one of these gifts a line.
fn watch_gifts(gifts: [(Millimeters, Vec2)], view: Camera2d) -> Onlooker {
  var beach = Beach(Crowd.scattered(2400, 1)), onlooker = Onlooker {}
  for (size, aim) in gifts {
    expect beach.drop(size, aim, view)
    onlooker.watch(edit beach, 3)
  }

  onlooker.watch(edit beach, 400)
  onlooker
}

test "sixteen gifts in one place each have a line in order, and no line runs through another" {
  set_time_limit(4m)
  aim = each(open_sand, corners[0], corners[3], vec2(2400, 0), shore.rocks[3].at)
  sizes: List<Millimeters> = each([60], [30], [20, 60, 30, 50, 40])
  onlooker = watch_gifts(List.filled_by(16, k => (sizes[k % sizes.size], aim)), view_around(aim))
  expect onlooker.most_lines >= 12 and sizes.all(size => onlooker.longest_line >= size / 6)
}

type Gifts = List<(GiftSize, i8, i8)> where it.size <= 16

test "any gifts in one view have lines in order that keep apart" (gifts: Gifts, x: u8, y: u8) {
  set_time_limit(8m)
  middle = vec2(F32(x) * 19, F32(y) * 11.4)
  aimed =
    gifts.map(((size, dx, dy)) => (Millimeters(size), middle + vec2(F32(dx) * 5, F32(dy) * 3)))
  _ = watch_gifts(aimed, view_around(middle))
}

test "a shell that's aimed at a line lands just beside it" {
  var beach = drop_among([10, 15, 20, 25, 30, 35, 40], 60), onlooker = Onlooker {}
  onlooker.watch(edit beach, 100)
  aim = beach.crowd.walkers[each(0..7)].at
  expect beach.drop(each(20, 60), aim, whole_beach)
  onlooker.look(beach)
  expect onlooker.longest_line == 7 and (beach.gifts[1].origin - aim).length() < 200
}

type Nearly50 = Int where 40 <= it <= 51
data Comer { size: Nearly50, is_adopted: Bool }
type Comers = List<Comer> where it.size <= 12

// Who waits at a 50 mm shell after one more has come, in the owner's words.
fn model_line(line: [Size], newcomer: Size, comers: [Comer]) -> List<Size> {
  new = comers[newcomer]
  var others = List<Size>()
  for id in line {
    first = comers[id]
    if (first.size - new.size).abs() >= 3 {
      others.push(id)
      continue
    }

    first_stays = match (first.size >= 47, new.size >= 47, first.is_adopted, new.is_adopted) {
      (true, false, _, _) => true
      (false, true, _, _) => false
      (_, _, false, true) => false
      else => true
    }

    if first_stays { return line }
  }

  (others + [newcomer]).sorted_by(id => -comers[id].size)
}

test "whoever comes to a line, the right ones stay and the rest leave" (comers: Comers) {
  var crowd = Crowd(1), came = List<Comer>(), line = List<Size>()
  track = Track.plan(open_sand, longest_line(50), [], whole_beach) else panic("the sand is free")
  var gathering = Gathering(crowd.add_shell(50), track)
  for id, Comer { size, is_adopted } in comers {
    _ = add_cramped(edit crowd, size, open_sand)
    came.push(Comer { size, is_adopted: is_adopted and crowd.adopt(id) })
    crowd.walkers[id].errand = :called
    gathering.visitors.push(Visitor { crab: id, inspected_for: 1 })
    gathering.receive_visitors(edit crowd, 0.1)

    line = model_line(line, id, came)
    expect gathering.places(crowd).map(place => place.crab) == line
    for other, walker in crowd.walkers { expect (walker.errand is :called) == line.has(other) }
  }
}
