// The whole world: the crabs, and the shells that have been dropped among them.
import shading { Camera2d, Vec2 }
import ../rules/fit { Millimeters }
import ./crowd { Crowd }
import ./gathering { Gathering }
import ./shore
import ./track { Track }

const most_empty_shells = 16
const longest_step = 0.1

pub type Beach {
  pub readonly crowd: Crowd,
  pub readonly gatherings: List<Gathering> = [],
  pub readonly time: F64 = 0,
}

pub fn Beach.new(take crowd: Crowd) -> Beach { Beach { crowd } }

// Drops a shell on the nearest sand. Its line will keep within `view` if it can. Returns false if
// there are too many empty shells already.
pub fn Beach.drop(edit self, size: Millimeters, place: Vec2, view: Camera2d) -> Bool {
  if @gatherings.size >= most_empty_shells { return false }

  // A larger shell draws both more crabs and larger ones.
  line_length = F32(size * size) * 0.24
  others = @gatherings.map(gathering => gathering.track)
  track = Track.plan(shore.nearest_sand(place, shore.shell_room), line_length, others, view)
  @gatherings.push(Gathering(@crowd.colony.add_shell(size), track))
  true
}

pub fn Beach.advance(edit self, seconds: F32) {
  steps = (seconds / longest_step).ceil().to_int_clamped()
  for _ in 0..steps { @step(seconds / F32(steps)) }
}

fn Beach.step(edit self, seconds: F32) {
  @time += seconds
  @crowd.step(seconds)
  for edit gathering in @gatherings {
    gathering.clear_space(edit @crowd, seconds)
    _ = gathering.step(edit @crowd, seconds)
  }

  @gatherings.retain(gathering => @crowd.colony.vacancies.has(gathering.vacancy))
}
