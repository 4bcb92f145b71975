import test_tabs { TestColor }
import ../visit { Visit }

with test_tabs

// Bare sand looks like none of them.
fn looks_like(kind: Kind, color: TestColor) -> Bool {
  match kind {
    :weed | :grass => color.g > color.r and color.g > color.b + 30
    :starfish => color.r > 200 and color.r > color.g + 50 and color.g > color.b + 50
    :sand_dollar => color.b > 195 and 0 < color.r - color.b < 35
  }
}

// The thickest part of a prop, where no sand shows through.
fn heart_of(prop: Prop) -> Vec2 {
  grid = List.filled_by(41 * 41, k => vec2(F32(k % 41 - 20), F32(k / 41 - 20)) / 20)
  places = grid.map(offset => prop.pose.at + offset * prop.pose.size)
  places.min_by(at => outline(prop.kind, prop.pose.local(at))) else panic("the grid has places")
}

fn is_pictured(kind: Kind, visit: Visit) -> Bool {
  hearts = visit.uncovered(props.filter(prop => prop.kind == kind).map(heart_of))
  hearts.any(at => visit.clearly_shows(at) and looks_like(kind, visit.color_at(at)))
}

test "the first picture has weed, a starfish and a sand dollar, and the far side has grass" {
  set_time_limit(8m)
  var visit = Visit(width: 1280, height: 760)
  visit.look()
  for kind in [Kind.weed, Kind.starfish, Kind.sand_dollar] {
    expect (kind, is_pictured(kind, visit)) == (kind, true)
  }

  for _ in 0..5 { visit.drag(0, -370) }
  visit.look()
  expect is_pictured(:grass, visit)
}
