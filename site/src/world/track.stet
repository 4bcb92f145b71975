// The arc of sand along which a line forms, behind its shell.
import math { tau }
import shading { Camera2d, Vec2, direction }
import ./shore

// A line needs this much room on each side.
const clearance = 45
const radii: [F32; _] = [520, -520, 300, -300, 190, -190]

// The arc turns left or right by the sign of its radius.
pub data Track { start: Vec2, heading: Vec2, radius: F32, length: F32 }

// A place to stand, facing the front of the line.
pub data Spot { at: Vec2, facing: Vec2 }

// The arc from `start` that best keeps on open sand, clear of other lines, and in view.
pub fn Track.plan(start: Vec2, length: F32, others: [Track], view: Camera2d) -> Track {
  taken = others.flat_map(other => other.samples())
  choices = List.filled_by(radii.size * 16, k => {
    // Ties go to the first choice, so the headings begin somewhere else for each start.
    heading = direction(F32(k) / 16 * tau + start.x)
    Track { start, heading, radius: radii[k / 16], length }
  })

  choices.min_by(track => track.samples().sum(at => awkwardness(at, taken, view)))
    else panic("there are choices")
}

fn awkwardness(at: Vec2, taken: [Vec2], view: Camera2d) -> Int {
  in_view = (at - view.top_left) / view.size
  if shore.nearest_sand(at, clearance) != at { return 40 }
  if taken.any(other => (other - at).length() < clearance * 2.5) { return 16 }
  if not (0.12 < in_view.x < 0.88 and 0.12 < in_view.y < 0.75) { return 2 }

  // Near the water, the crabs would have no room to parade afterward.
  if at.y < shore.tide_line(at.x) + 230 { 1 } else { 0 }
}

pub fn Track.spot(self, distance: F32) -> Spot {
  Spot {
    at: shore.nearest_sand(@point(distance), shore.shell_room),
    facing: @heading.rotate(direction(distance / @radius)) * -1,
  }
}

fn Track.point(self, distance: F32) -> Vec2 {
  to_center = @heading.perpendicular() * @radius
  @start + to_center - to_center.rotate(direction(distance / @radius))
}

fn Track.samples(self) -> List<Vec2> {
  List.filled_by((@length / 70).to_int_clamped(0, 99) + 2, k => @point(F32(k) * 70))
}
