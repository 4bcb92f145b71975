// The arc of sand along which a line forms, behind its shell.
import math { tau }
import shading { Camera2d, Vec2, direction }
import ./shore

// A line needs this much room on each side.
const clearance = 45
const nearby = 300
const radii: [F32; _] = [520, -520, 300, -300, 190, -190]

// The room that a shell or a crab takes up, this far along a track.
pub data Berth { along: F32, radius: F32 }

// A circle of sand that's kept for a line.
pub data Plot { at: Vec2, radius: F32 }

fn Plot.is_clear_of(self, taken: [Plot]) -> Bool {
  taken.all(other => (other.at - @at).length_squared() >= (other.radius + @radius).powi(2))
}

// The arc turns left or right by the sign of its radius. `berths` are those of its longest line.
pub data Track { start: Vec2, heading: Vec2, radius: F32, berths: List<Berth> }

// A place to stand, facing the front of the line.
pub data Spot { at: Vec2, facing: Vec2 }

// Of the arcs from `start` that keep to free sand, the one that's best away from other lines and in
// view. It's none if they would all run into something.
pub fn Track.plan(start: Vec2, berths: [Berth], taken: [Plot], view: Camera2d) -> Track? {
  if not (Plot { at: start, radius: berths[0].radius }).is_clear_of(taken) { return none }

  // In a crowd most arcs are soon blocked, so the nearest plots are tried first.
  nearest = taken.filter(other => (other.at - start).length_squared() < nearby * nearby)
  var track = Track { start, heading: Vec2.zero(), radius: 0, berths }, choices = List<Track>()
  for k in 0..radii.size * 16 {
    // Ties go to the first choice, so the headings begin somewhere else for each start.
    (track.heading, track.radius) = (direction(F32(k) / 16 * tau + start.x), radii[k / 16])
    if track.has_room(nearest) and track.has_room(taken) { choices.push(track) }
  }

  choices.min_by(choice => choice.samples().sum(at => awkwardness(at, taken, view)))
}

// The shell itself may lie nearer to a rock or the sea than its line does.
fn Track.has_room(self, taken: [Plot]) -> Bool {
  @berths[1..].all(berth => {
    plot = @plot(berth)
    shore.nearest_sand(plot.at, clearance) == plot.at and plot.is_clear_of(taken)
  })
}

pub fn Track.plots(self) -> List<Plot> { @berths.map(berth => @plot(berth)) }

fn Track.plot(self, berth: Berth) -> Plot { Plot { at: @point(berth.along), radius: berth.radius } }

fn awkwardness(at: Vec2, taken: [Plot], view: Camera2d) -> Int {
  in_view = (at - view.top_left) / view.size
  if shore.nearest_sand(at, clearance) != at { return 40 }
  if taken.any(other => (other.at - at).length() < clearance * 2.5) { return 16 }
  if not (0.12 < in_view.x < 0.88 and 0.12 < in_view.y < 0.75) { return 2 }

  // Near the water, the crabs would have no room to parade afterward.
  if at.y < shore.tide_line(at.x) + 230 { 1 } else { 0 }
}

pub fn Track.spot(self, distance: F32) -> Spot {
  Spot {
    at: shore.nearest_sand(@point(distance), shore.shell_room),
    facing: @heading.rotate(direction(distance / @radius)) * -1,
  }
}

fn Track.point(self, distance: F32) -> Vec2 {
  to_center = @heading.perpendicular() * @radius
  @start + to_center - to_center.rotate(direction(distance / @radius))
}

fn Track.samples(self) -> List<Vec2> {
  length = @berths[@berths.size - 1].along
  List.filled_by((length / 70).to_int_clamped(0, 99) + 2, k => @point(F32(k) * 70))
}
